// Chooses the changes to suggest: the best candidates that are playable, and are sure to help.
import ./acoustics { Acoustics, noticeable }
import ./candidates { Candidates }
import ./instrument { Instrument }
import ./ledger { Ledger }
import ./pitch { Pitch }
import ./score { Score }
import ./spectrum { Points }
import ./ties { TieBreak }
import ./voicing { Change, Revision }

pub data Suggestion {
  note: Size,  // an index into the score's notes
  change: Change,
  saving: Points,       // if it's the only one that's taken
  sure_saving: Points,  // at least, even if the others that are taken are the worst for it
}

pub data Advice { revision: Revision, suggestions: List<Suggestion> }

const few_changes = 200

// How many of a passage's candidates are likely to be enough for `limit` suggestions.
pub fn candidates_needed(limit: Size) -> Size { min(limit, 1 << 40) * 16 + 16 }

// Returns up to `limit` suggestions, best first.
pub fn advise(
  instrument: Instrument,
  acoustics: Acoustics,
  score: Score,
  edit candidates: Candidates,
  limit: Size,
) -> Advice {
  // Every suggestion has passed the rules in voicing.stet, for this score and this instrument.
  claim result.revision.notes == score.notes
  claim every key: Pitch { result.revision.bells.has(key) == instrument.bells.has(key) }
  claim every suggestion in result.suggestions { is_in(result.revision, suggestion) }

  // And each is worked out to save something, whichever others are taken.
  claim every suggestion in result.suggestions { suggestion.saving >= noticeable }
  claim every suggestion in result.suggestions { suggestion.sure_saving >= noticeable }

  var revision = Revision(instrument, score), suggestions = List<Suggestion>()
  var ledger =
    Ledger(instrument, acoustics, score, is_crowded: min(limit, score.notes.size) > few_changes)
  var ties = TieBreak(instrument, acoustics, score)
  while suggestions.size < limit {
    candidate = ties.next(edit candidates) else break
    (note, change) = (candidate.note, candidate.change)
    if revision.changes[note] is not none or ledger.is_blocked(note, change) { continue }

    saving = candidate.saving()
    if not revision.allows(note, change) or not ledger.admit(note, change, saving) { continue }
    revision.add(note, change)
    suggestions.push(Suggestion { note, change, saving, sure_saving: saving })
  }

  for edit suggestion in suggestions {
    suggestion.sure_saving = ledger.sure_saving(suggestion.note)
  }

  Advice { revision, suggestions }
}

pub spec fn is_in(revision: Revision, suggestion: Suggestion) -> Bool {
  suggestion.note < revision.changes.size and revision.changes[suggestion.note] == suggestion.change
}
