// A score as it's heard: as it was written, or with a revision's changes taken.
import ./score { Note, Score, Span }
import ./voicing { Revision }

pub type Performance { pub readonly score: read Score, pub readonly revision: read Revision? }
  claim if @revision is some(revision) { revision.notes == @score.notes }

pub inline fn as_written(score: Score) -> Performance { Performance { score, revision: none } }

pub inline fn revised(score: Score, revision: Revision) -> Performance {
  proved require revision.notes == score.notes

  Performance { score, revision }
}

// What's played in the place of the note at `index`, if anything is.
pub inline fn Performance.note(self, index: Size) -> Note? {
  require index < @score.notes.size
  claim if @revision is none { result == @score.notes[index] }
  claim if @revision is some(revision) { result == revision.played(index) }

  if @revision is some(revision) { revision.played(index) } else { @score.notes[index] }
}

// Whether none of these notes is changed.
pub fn Performance.is_as_written(self, notes: Span) -> Bool {
  require notes.start <= notes.end <= @score.notes.size
  claim result == every i in notes.start..notes.end { @note(i) == @score.notes[i] }

  revision = @revision else return true
  revision.changes[notes.start..notes.end].all(change => change is none)
}
