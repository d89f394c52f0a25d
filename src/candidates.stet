// The changes that are worth trying, best first: those that save the most roughness for the least
// loss of music. Whether they're playable is left to the Revision.
import parallel
import ./acoustics { Acoustics, noticeable }
import ./pitch { Pitch, octave }
import ./savings
import ./score { Note, Score, Span }
import ./spectrum { Points }
import ./sweep { Added }
import ./voicing { Change }

pub type Kind = soften | shift | omit

pub data Candidate {
  saving: Points,
  note: Size,  // an index into the score's notes
  change: Change,
  is_doubled: Bool,
}

inline fn Candidate.merit(self) -> F64 { @saving / intrusion(@change, @is_doubled) }

// How much of the music a change gives up, next to softening. These are a matter of taste.
table intrusion(change: Change, is_doubled: Bool) -> F64 {
  :soften(_) | _     => 1.0
  :shift(_)  | _     => 1.5
  :omit      | true  => 2.0
  :omit      | false => 4.0
}

// A change has to remove this much of its note's roughness to be worth the player's trouble.
const least_share = 0.1

// The best of one passage's candidates.
type Shortlist {
  passage: Span,
  // The last melody note before the passage.
  melody: Size?,
  room: Size,
  best: List<Candidate> = [],
  // Any with this merit or less may have been left out. It's 0 if none has.
  cutoff: F64 = 0.0,
  // How many have been handed out.
  used: Size = 0,
}

type Head { merit: F64, shortlist: Size }

// Ties go to the earlier note.
inline fn comes_before(a: Head, b: Head) -> Bool {
  (a.merit > b.merit) | ((a.merit == b.merit) & (a.shortlist < b.shortlist))
}

pub type Candidates {
  acoustics: read Acoustics,
  score: read Score,
  kinds: [Kind],
  shortlists: List<Shortlist>,
  // The next candidate of each shortlist that has one.
  heads: Heap<Head>,
}

// Each passage starts with room for `room` candidates, and is swept again if those run out. The
// sweep also finds what each bar's strikes add to the roughness, so that's returned too.
pub fn find(
  acoustics: Acoustics,
  score: Score,
  kinds: [Kind],
  room: Size,
) -> (Candidates, List<Added>) {
  require room > 0

  var shortlists = List<Shortlist>(), melody: Size? = none
  for passage in sweep.passages(score) {
    shortlists.push(Shortlist { passage, melody, room })
    notes = score.notes_of(passage)
    if score.notes[notes.start..notes.end].find_last_where(note => note.is_melody) is some(at) {
      melody = notes.start + at
    }
  }

  var added = List.filled(shortlists.size, List<Added>())
  parallel.each_index(shortlists.size, i => {
    added[i] = shortlists[i].fill(acoustics, score, kinds)
  })

  var heads = Heap<Head>()
  for i, shortlist in shortlists {
    if shortlist.best.first() is some(best) {
      heads.push(Head { merit: best.merit(), shortlist: i }, comes_before)
    }
  }

  (Candidates { acoustics, score, kinds, shortlists, heads }, added.flatten())
}

pub fn Candidates.next(edit self) -> Candidate? {
  index = (try @heads.peek()).shortlist
  edit shortlist = @shortlists[index]
  candidate = shortlist.best[shortlist.used]
  shortlist.used += 1
  if shortlist.used == shortlist.best.size and shortlist.cutoff > 0.0 {
    shortlist.room *= 16
    _ = shortlist.fill(@acoustics, @score, @kinds)
  }

  if shortlist.best.get(shortlist.used) is some(following) {
    _ = @heads.replace_first(Head { merit: following.merit(), shortlist: index }, comes_before)
  } else {
    _ = @heads.pop(comes_before)
  }

  candidate
}

simd fn Shortlist.fill(
  edit self,
  acoustics: Acoustics,
  score: Score,
  kinds: [Kind],
) -> List<Added> {
  (@best, @cutoff) = ([], 0.0)
  var melody: [Note] = if @melody is some(i) { score.chord_of(i) } else { [] }
  var chord: [Note] = []
  (can_soften, can_omit, can_shift) = (kinds.has(:soften), kinds.has(:omit), kinds.has(:shift))
  passage = copy @passage
  added = savings.each_note(acoustics, score, passage, (i, saving_of) => {
    note = score.notes[i]
    if chord.first()?.onset != note.onset { chord = score.chord_of(i) }
    if chord.any(other => other.is_melody) { melody = chord }
    if not note.is_melody {
      whole = saving_of(:omit, 0.0)
      least = max(noticeable, least_share * whole)

      // No change saves more than an omission, or intrudes less than softening.
      if whole > @cutoff {
        is_doubled = is_doubled(note, chord)
        if can_soften and note.dynamic.softer is some(softer) {
          change = Change.soften(softer)
          @offer(Candidate { saving: saving_of(change, least), note: i, change, is_doubled }, least)
        }

        if can_omit {
          @offer(Candidate { saving: whole, note: i, change: :omit, is_doubled }, least)
        }

        for step in [octave, -octave] {
          target = Pitch.of(Int(note.pitch) + step) else continue
          if not can_shift or not acoustics.has(target) or crosses(melody, note.pitch, target) {
            continue
          }

          change = Change.shift(target)
          saving = saving_of(change, max(least, @cutoff * intrusion(change, is_doubled)))
          @offer(Candidate { saving, note: i, change, is_doubled }, least)
        }
      }
    }
  })

  @trim()
  added
}

inline fn Shortlist.offer(edit self, candidate: Candidate, least: Points) {
  if candidate.saving < least or candidate.merit() <= @cutoff { return }
  @best.push(candidate)
  if @best.size / 2 >= @room { @trim() }
}

fn Shortlist.trim(edit self) {
  // Positive numbers are in the same order as their bits.
  @best.sort_by_int(candidate => -Int(candidate.merit().bits()))
  if @best.size > @room {
    @best.truncate(@room)
    @cutoff = @best[@room - 1].merit()
  }
}

// Whether a shift would reach or cross one of a chord's melody notes.
inline fn crosses(chord: [Note], from: Pitch, to: Pitch) -> Bool {
  chord.any(tune => tune.is_melody and (from < tune.pitch <= to or to <= tune.pitch < from))
}

// Whether the chord has the same note in another octave, in the melody or further down.
inline fn is_doubled(note: Note, chord: [Note]) -> Bool {
  chord.any(other => {
    (Int(other.pitch) - note.pitch) % octave == 0 and (other.is_melody or other.pitch < note.pitch)
  })
}
