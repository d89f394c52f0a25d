// Chooses the changes to suggest: those that save the most roughness for the least loss of music.
import ./acoustics { Acoustics }
import ./instrument { Instrument }
import ./ledger { Ledger }
import ./pitch { Pitch, octave }
import ./savings
import ./score { Note, Score }
import ./spectrum { Points }
import ./voicing { Change, Revision }

pub type Kind = soften | shift | omit

pub data Suggestion {
  note: Size,  // an index into the score's notes
  change: Change,
  saving: Points,       // if it's the only one that's taken
  sure_saving: Points,  // if the others that are taken are the worst ones for it
}

pub data Advice { revision: Revision, suggestions: List<Suggestion> }

const few_changes = 200

// Returns up to `limit` suggestions, best first.
pub fn advise(
  instrument: Instrument,
  acoustics: Acoustics,
  score: Score,
  kinds: [Kind],
  limit: Size,
) -> Advice {
  // Every suggestion has passed the rules in voicing.stet, for this score and this instrument.
  tested claim result.revision.notes == score.notes
  tested claim every key: Pitch { result.revision.bells.has(key) == instrument.bells.has(key) }
  tested claim every suggestion in result.suggestions { is_in(result.revision, suggestion) }

  // And each is worked out to save something, whichever others are taken.
  tested claim every suggestion in result.suggestions { suggestion.sure_saving > 0.0 }

  var revision = Revision(instrument, score), suggestions = List<Suggestion>()
  var ledger =
    Ledger(instrument, acoustics, score, is_crowded: min(limit, score.notes.size) > few_changes)
  for Candidate { note, change, saving, .. } in candidates(acoustics, score, kinds) {
    if suggestions.size == limit { break }
    if not revision.allows(note, change) or not ledger.admit(note, change, saving) { continue }
    revision.add(note, change)
    suggestions.push(Suggestion { note, change, saving, sure_saving: saving })
  }

  for slot, edit suggestion in suggestions { suggestion.sure_saving = ledger.sure_saving(slot) }
  Advice { revision, suggestions }
}

pub spec fn is_in(revision: Revision, suggestion: Suggestion) -> Bool {
  suggestion.note < revision.changes.size and revision.changes[suggestion.note] == suggestion.change
}

data Candidate { note: Size, change: Change, saving: Points, merit: F64 }

// A change has to remove this much of its note's roughness to be worth the player's trouble.
const least_share = 0.1

// Best first. Whether they're playable is left to the Revision.
fn candidates(acoustics: Acoustics, score: Score, kinds: [Kind]) -> List<Candidate> {
  exposures = savings.exposures(acoustics, score)
  var found = List<Candidate>(), melody = List<Pitch>(), first: Size = 0
  for chord in score.notes.chunks_by(note => note.onset) {
    if chord.any(note => note.is_melody) {
      melody = chord.filter(note => note.is_melody).map(note => note.pitch)
    }

    for offset, note in chord {
      if note.is_melody { continue }
      index = first + offset
      whole = savings.saving(acoustics, note, exposures[index], :omit)
      for change in changes_for(note, kinds, melody) {
        saving = savings.saving(acoustics, note, exposures[index], change)
        if saving < least_share * whole { continue }
        merit = saving / intrusion(change, is_doubled(note, chord))
        found.push(Candidate { note: index, change, saving, merit })
      }
    }

    first += chord.size
  }

  found.sort_by(candidate => -candidate.merit)
  found
}

// `melody` holds the latest melody notes, which a shift mustn't reach or cross.
fn changes_for(note: Note, kinds: [Kind], melody: [Pitch]) -> List<Change> {
  var changes = List<Change>()
  if kinds.has(:soften) and note.dynamic.softer is some(softer) { changes.push(:soften(softer)) }
  if kinds.has(:omit) { changes.push(:omit) }
  if kinds.has(:shift) {
    for step in [octave, -octave] {
      target = Pitch.of(Int(note.pitch) + step) else continue
      crosses = melody.any(tune => note.pitch < tune <= target or target <= tune < note.pitch)
      if not crosses { changes.push(:shift(target)) }
    }
  }

  changes
}

// Whether the chord has the same note in another octave, in the melody or further down.
fn is_doubled(note: Note, chord: [Note]) -> Bool {
  chord.any(other => {
    (Int(other.pitch) - note.pitch) % octave == 0 and (other.is_melody or other.pitch < note.pitch)
  })
}

// How much of the music a change gives up, next to softening. These are a matter of taste.
table intrusion(change: Change, is_doubled: Bool) -> F64 {
  :soften(_) | _     => 1.0
  :shift(_)  | _     => 1.5
  :omit      | true  => 2.0
  :omit      | false => 4.0
}
