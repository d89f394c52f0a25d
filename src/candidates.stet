// The changes that are worth trying, best first: those that save the most roughness for the least
// loss of music. Whether they're playable is left to the Revision.
import parallel
import ./acoustics { Acoustics, noticeable }
import ./focus { Focus }
import ./pitch { Pitch, octave }
import ./savings
import ./score { Note, Score, Span }
import ./spectrum { Points }
import ./sweep { Added }
import ./voicing { Change }

pub type Kind = soften | shift | omit

pub data Candidate {
  merit: F64,
  note: Size,  // an index into the score's notes
  change: Change,
  is_doubled: Bool,
}

pub inline fn Candidate.saving(self) -> Points { @merit * intrusion(@change, @is_doubled) }

// Its merit if its saving is worked out to be this instead.
pub fn Candidate.merit_of(self, saving: Points) -> F64 { saving / intrusion(@change, @is_doubled) }

// Among a note's candidates of equal merit, the order in which they're offered.
pub fn Candidate.rank_for(self, note: Note) -> Int {
  match @change {
    :soften(_) => 0
    :omit => 1
    :shift(key) => if key > note.pitch { 2 } else { 3 }
  }
}

// How much of the music a change gives up, next to softening. These are a matter of taste.
table intrusion(change: Change, is_doubled: Bool) -> F64 {
  :soften(_) | _     => 1.0
  :shift(_)  | _     => 1.5
  :omit      | true  => 2.0
  :omit      | false => 4.0
}

// A change has to remove this much of its note's roughness to be worth the player's trouble.
const least_share = 0.1

// The best of one segment's candidates.
type Shortlist {
  segment: Span,
  // The last melody note before the segment.
  melody: Size?,
  room: Size,
  best: List<Candidate> = [],
  // Any with this merit or less may have been left out. It's 0 if none has.
  cutoff: F64 = 0.0,
  // How many have been handed out.
  used: Size = 0,
}

// Below any candidate's.
const no_merit = 0.0

inline fn Shortlist.next_merit(self) -> F64 { @best.get(@used)?.merit else no_merit }

pub type Candidates {
  acoustics: read Acoustics,
  score: read Score,
  focus: read Focus,
  kinds: [Kind],
  shortlists: List<Shortlist>,
  // A knockout among the shortlists' next candidates. Node n holds the winner of 2n and 2n + 1, and
  // the second half are the entrants. It has no branch to mispredict, as a heap would.
  merits: List<F64>,
  winners: List<Size>,
}

// Each segment starts with room for `room` candidates, and is swept again if those run out. The
// sweep also finds what each bar's strikes add to the roughness, so that's returned too.
pub fn find(
  acoustics: Acoustics,
  score: Score,
  focus: Focus,
  kinds: [Kind],
  room: Size,
) -> (Candidates, List<Added>) {
  require room > 0

  var shortlists = List<Shortlist>(), melody: Size? = none
  for segment in sweep.segments(score) {
    shortlists.push(Shortlist { segment, melody, room })
    notes = score.notes_of(segment)
    if score.notes[notes.start..notes.end].find_last_where(note => note.is_melody) is some(at) {
      melody = notes.start + at
    }
  }

  var added = List.filled(shortlists.size, List<Added>())
  parallel.each_index(shortlists.size, i => {
    added[i] = shortlists[i].fill(acoustics, score, focus, kinds)
  })

  entrants = 1 << (shortlists.size - 1).bit_width()
  merits = List.filled(2 * entrants, no_merit)
  winners = List.filled_by(2 * entrants, node => Size(node % entrants))
  var found = Candidates { acoustics, score, focus, kinds, shortlists, merits, winners }
  for index in 0..found.shortlists.size { found.enter(index) }
  (found, added.flatten())
}

// Enters a shortlist's next candidate. Of two with equal merit, the earlier note wins.
inline fn Candidates.enter(edit self, index: Size) {
  var node = @merits.size / 2 + index
  @merits[node] = @shortlists[index].next_merit()
  while node > 1 {
    node /= 2
    winner = 2 * node + Int(@merits[2 * node + 1] > @merits[2 * node])
    (@merits[node], @winners[node]) = (@merits[winner], @winners[winner])
  }
}

// It's 0 if none is left.
pub inline fn Candidates.best_merit(self) -> F64 { @merits[1] }

pub fn Candidates.next(edit self) -> Candidate? {
  if @best_merit() == no_merit { return none }
  index = @winners[1]
  edit shortlist = @shortlists[index]
  candidate = shortlist.best[shortlist.used]
  shortlist.used += 1
  if shortlist.used == shortlist.best.size and shortlist.cutoff > 0.0 {
    shortlist.room *= 16
    _ = shortlist.fill(@acoustics, @score, @focus, @kinds)
  }

  // Its next note is likely to be wanted soon, and is nowhere near this one.
  if shortlist.best.get(shortlist.used) is some(following) { @score.notes.prefetch(following.note) }
  shortlist.best.prefetch(shortlist.used + 8)
  @enter(index)
  candidate
}

simd fn Shortlist.fill(
  edit self,
  acoustics: Acoustics,
  score: Score,
  focus: Focus,
  kinds: [Kind],
) -> List<Added> {
  (@best, @cutoff) = ([], 0.0)
  var melody: [Note] = if @melody is some(i) { score.chord_of(i) } else { [] }
  var chord: [Note] = []
  (can_soften, can_omit, can_shift) = (kinds.has(:soften), kinds.has(:omit), kinds.has(:shift))
  segment = copy @segment
  added = savings.each_note(acoustics, score, focus, segment, (i, saving_of) => {
    note = score.notes[i]
    if chord.first()?.onset != note.onset { chord = score.chord_of(i) }
    if chord.any(other => other.is_melody) { melody = chord }
    if not note.is_melody and focus.has(note) {
      whole = saving_of(:omit, 0.0)
      least = max(noticeable, least_share * whole)

      // No change saves more than an omission, or intrudes less than softening.
      if whole > @cutoff {
        is_doubled = is_doubled(note, chord)
        if can_soften and note.dynamic.softer is some(softer) {
          @offer(i, :soften(softer), is_doubled, saving_of(:soften(softer), least), least)
        }

        if can_omit { @offer(i, :omit, is_doubled, whole, least) }
        for step in [octave, -octave] {
          target = Pitch.of(Int(note.pitch) + step) else continue
          if not can_shift or not acoustics.has(target) or crosses(melody, note.pitch, target) {
            continue
          }

          change = Change.shift(target)
          saving = saving_of(change, max(least, @cutoff * intrusion(change, is_doubled)))
          @offer(i, change, is_doubled, saving, least)
        }
      }
    }
  })

  @trim()
  added
}

inline fn Shortlist.offer(
  edit self,
  note: Size,
  change: Change,
  is_doubled: Bool,
  saving: Points,
  least: Points,
) {
  merit = saving / intrusion(change, is_doubled)
  if saving < least or merit <= @cutoff { return }
  @best.push(Candidate { merit, note, change, is_doubled })
  if @best.size / 2 >= @room { @trim() }
}

fn Shortlist.trim(edit self) {
  // Positive numbers are in the same order as their bits.
  @best.sort_by_int(candidate => -Int(candidate.merit.bits()))
  if @best.size > @room {
    @best.truncate(@room)
    @cutoff = @best[@room - 1].merit
  }
}

// Whether a shift would reach or cross one of a chord's melody notes.
inline fn crosses(chord: [Note], from: Pitch, to: Pitch) -> Bool {
  chord.any(tune => tune.is_melody and (from < tune.pitch <= to or to <= tune.pitch < from))
}

// Whether the chord has the same note in another octave, in the melody or further down.
inline fn is_doubled(note: Note, chord: [Note]) -> Bool {
  chord.any(other => {
    (Int(other.pitch) - note.pitch) % octave == 0 and (other.is_melody or other.pitch < note.pitch)
  })
}
