// Chooses the changes to suggest: those that save the most roughness for the least loss of music.
import ./acoustics { Acoustics, noticeable }
import ./instrument { Instrument }
import ./pitch { Pitch, octave }
import ./savings { Swap }
import ./score { Note, Score }
import ./spectrum { Points }
import ./voicing { Change, Revision }

pub type Kind = soften | shift | omit

pub data Suggestion {
  note: Size,  // an index into the score's notes
  change: Change,
  saving: Points,       // if it's the only one that's taken
  sure_saving: Points,  // if the others that are taken are the worst ones for it
}

pub data Advice { revision: Revision, suggestions: List<Suggestion> }

// Returns up to `limit` suggestions, best first.
pub fn advise(
  instrument: Instrument,
  acoustics: Acoustics,
  score: Score,
  kinds: [Kind],
  limit: Size,
) -> Advice {
  // Every suggestion has passed the rules in voicing.stet, for this score and this instrument.
  claim result.revision.notes == score.notes
  claim every key: Pitch { result.revision.bells.has(key) == instrument.bells.has(key) }
  claim every suggestion in result.suggestions { is_in(result.revision, suggestion) }

  // And each is worked out to save something, whichever others are taken.
  claim every suggestion in result.suggestions { suggestion.sure_saving > 0.0 }

  var revision = Revision(instrument, score), suggestions = List<Suggestion>()
  var chosen: List<Size?> = List.filled(score.notes.size, none)  // by note, its suggestion's index
  for candidate in candidates(acoustics, score, kinds) {
    if suggestions.size == limit { break }
    if not revision.allows(candidate.note, candidate.change) { continue }

    var suggestion = Suggestion {
      note: candidate.note,
      change: candidate.change,
      saving: candidate.saving,
      sure_saving: candidate.saving,
    }

    if not make_room(acoustics, score, chosen, edit suggestions, edit suggestion) { continue }
    revision.add(candidate.note, candidate.change)
    chosen[candidate.note] = suggestions.size
    suggestions.push(suggestion)
  }

  Advice { revision, suggestions }
}

pub spec fn is_in(revision: Revision, suggestion: Suggestion) -> Bool {
  suggestion.note < revision.changes.size and revision.changes[suggestion.note] == suggestion.change
}

// Keeping half spreads the suggestions over different clashes, and is a wide margin for rounding.
fn Suggestion.is_worthwhile(self) -> Bool {
  @sure_saving >= noticeable and @sure_saving >= @saving / 2.0
}

spec fn Suggestion.is_update_of(self, before: Suggestion) -> Bool {
  @note == before.note and @change == before.change and @sure_saving > 0.0
}

fn Suggestion.swap(self, score: Score) -> Swap {
  Swap { written: score.notes[@note], changed: voicing.apply(score.notes[@note], @change) }
}

// Takes each overlap off the sure savings of both the newcomer and the suggestion that it's with.
// If any of them would no longer be worthwhile, it returns false and leaves `suggestions` alone.
fn make_room(
  acoustics: Acoustics,
  score: Score,
  chosen: [Size?],
  edit suggestions: [Suggestion],
  edit newcomer: Suggestion,
) -> Bool {
  claim if result { newcomer.is_update_of(old newcomer) }
  claim every i in 0..suggestions.size {
    identical(suggestions[i], (old suggestions)[i])
      or suggestions[i].is_update_of((old suggestions)[i])
  }

  swap = newcomer.swap(score)
  onset = swap.written.onset
  start = score.first_note_from(onset - acoustics.horizon)
  end = score.first_note_from(onset + acoustics.horizon)
  var updates = List<(Size, Suggestion)>()
  for slot in chosen[start..end] {
    invariant every update in updates {
      update.0 < suggestions.size and update.1.is_update_of(suggestions[update.0])
    }

    index = slot else continue
    other = suggestions[index]
    overlap = savings.overlap(acoustics, swap, other.swap(score))

    // Two changes may help each other, but neither can count on the other being taken.
    if overlap <= 0.0 { continue }

    newcomer.sure_saving -= overlap
    updated = Suggestion { ..other, sure_saving: other.sure_saving - overlap }
    if not newcomer.is_worthwhile() or not updated.is_worthwhile() { return false }
    updates.push((index, updated))
  }

  if not newcomer.is_worthwhile() { return false }
  for (index, updated) in updates { suggestions[index] = updated }
  true
}

data Candidate { note: Size, change: Change, saving: Points, merit: F64 }

// A change has to remove this much of its note's roughness to be worth the player's trouble.
const least_share = 0.1

// Best first. Whether they're playable is left to the Revision.
fn candidates(acoustics: Acoustics, score: Score, kinds: [Kind]) -> List<Candidate> {
  exposures = savings.exposures(acoustics, score)
  var found = List<Candidate>(), melody = List<Pitch>(), first: Size = 0
  for chord in score.notes.chunks_by(note => note.onset) {
    if chord.any(note => note.is_melody) {
      melody = chord.filter(note => note.is_melody).map(note => note.pitch)
    }

    for offset, note in chord {
      if note.is_melody { continue }
      index = first + offset
      whole = savings.saving(acoustics, note, exposures[index], :omit)
      for change in changes_for(note, kinds, melody) {
        saving = savings.saving(acoustics, note, exposures[index], change)
        if saving < least_share * whole { continue }
        merit = saving / intrusion(change, is_doubled(note, chord))
        found.push(Candidate { note: index, change, saving, merit })
      }
    }

    first += chord.size
  }

  found.sort_by(candidate => -candidate.merit)
  found
}

// `melody` holds the latest melody notes, which a shift mustn't reach or cross.
fn changes_for(note: Note, kinds: [Kind], melody: [Pitch]) -> List<Change> {
  var changes = List<Change>()
  if kinds.has(:soften) and note.dynamic.softer is some(softer) { changes.push(:soften(softer)) }
  if kinds.has(:omit) { changes.push(:omit) }
  if kinds.has(:shift) {
    for step in [octave, -octave] {
      target = Pitch.of(Int(note.pitch) + step) else continue
      crosses = melody.any(tune => note.pitch < tune <= target or target <= tune < note.pitch)
      if not crosses { changes.push(:shift(target)) }
    }
  }

  changes
}

// Whether the chord has the same note in another octave, in the melody or further down.
fn is_doubled(note: Note, chord: [Note]) -> Bool {
  chord.any(other => {
    (Int(other.pitch) - note.pitch) % octave == 0 and (other.is_melody or other.pitch < note.pitch)
  })
}

// How much of the music a change gives up, next to softening. These are a matter of taste.
table intrusion(change: Change, is_doubled: Bool) -> F64 {
  :soften(_) | _     => 1.0
  :shift(_)  | _     => 1.5
  :omit      | true  => 2.0
  :omit      | false => 4.0
}
