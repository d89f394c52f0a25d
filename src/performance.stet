// A score as it's heard: as it was written, or with some changes taken.
import ./score { Note, Score }
import ./voicing { Change }

// `changes` has one for each note, or is empty if the score is played as it was written.
pub data Performance { score: read Score, changes: [Change?] = [] }

// What's played in the place of the note at `index`, if anything is.
pub inline fn Performance.note(self, index: Size) -> Note? {
  if @changes.is_empty() {
    @score.notes[index]
  } else {
    voicing.apply(@score.notes[index], @changes[index])
  }
}
