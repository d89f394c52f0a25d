// Chooses the changes to suggest: the best candidates that are playable, and are sure to help.
import ./acoustics { Acoustics, noticeable }
import ./candidates { Candidates }
import ./focus { Focus, whole_piece }
import ./instrument { Instrument }
import ./ledger { Ledger }
import ./overlaps { Swap }
import ./performance { Performance }
import ./pitch { Pitch }
import ./score { Score }
import ./spectrum { Points }
import ./ranking { Ranking }
import ./voicing { Change, Revision }

pub data Suggestion {
  note: Size,  // an index into the score's notes
  change: Change,
  // What it takes off the roughness in the focus.
  saving: Points,       // if it's the only one that's taken
  sure_saving: Points,  // at least, even if the others that are taken are the worst for it
  // What it's as sure to take off the whole piece.
  sure_overall: Points,
}

// The report lists the suggestions. The revised figures and the saved score follow the revision.
pub type Advice {
  pub readonly score: read Score,
  pub readonly revision: Revision,
  pub readonly suggestions: List<Suggestion>,
}
  claim @revision.notes == @score.notes

  // The two agree: each suggestion is made, once, and nothing else is changed.
  claim lists_exactly(@suggestions, @revision)

  // Each suggestion is worked out to save something, whichever others are taken.
  claim every each in @suggestions { each.saving >= noticeable and each.sure_saving >= noticeable }

  // That goes for the whole piece too, whatever the focus.
  claim every each in @suggestions { each.sure_overall >= noticeable }

pub spec fn lists_exactly(suggestions: [Suggestion], revision: Revision) -> Bool {
  every suggestion in suggestions { is_in(revision, suggestion) }
    and suggestions.all_distinct(suggestion => suggestion.note)
    and every note, change in revision.changes {
      change is none or any suggestion in suggestions { suggestion.note == note }
    }
}

// The score with every suggestion taken.
pub fn Advice.performance(self) -> Performance {
  claim result.revision is some(revision) and identical(revision, @revision)

  performance.revised(@score, @revision)
}

// Counting every overlap takes time that grows with the square of the number of suggestions. Up to
// about this many, that's still quicker than making the tables from which a ledger estimates them.
const few_changes = 200

// A note has up to four candidates, of which one at most is taken, and many are out of reach or
// overlap too much with better ones. If this is too few, a segment is swept again, which only costs
// time.
const candidates_for_each_suggestion = 16

// No score that fits in memory has this many notes. It keeps a huge --changes from overflowing.
const most_suggestions = 1 << 40

// How many of a segment's candidates are likely to be enough for `limit` suggestions. A shortlist
// needs some room even if that's 0, so this allows for one more.
pub fn candidates_needed(limit: Size) -> Size {
  (min(limit, most_suggestions) + 1) * candidates_for_each_suggestion
}

// Returns up to `limit` suggestions, best first.
pub fn advise(
  instrument: Instrument,
  acoustics: Acoustics,
  score: Score,
  focus: Focus,
  edit candidates: Candidates,
  limit: Size,
) -> Advice {
  from score, instrument

  // Every suggestion has passed the rules in voicing.stet, for this score and this instrument.
  claim result.revision.notes == score.notes
  claim every key: Pitch { result.revision.bells.has(key) == instrument.bells.has(key) }
  claim result.suggestions.size <= limit

  // No note outside the focus is changed.
  claim every i, note in score.notes { focus.has(note) or result.revision.changes[i] is none }

  var revision = Revision(instrument, score), suggestions = List<Suggestion>()
  is_crowded = min(limit, score.notes.size) > few_changes
  var ledger = Ledger(instrument, acoustics, score, focus, is_crowded)

  // A shift can help a passage and harm the bars after it. So the whole piece has its own accounts.
  var overall = if focus.is_whole_piece() {
    none
  } else {
    Ledger(instrument, acoustics, score, whole_piece(score), is_crowded, keeps_half: false)
  }

  var ranking = Ranking(instrument, acoustics, score, focus)
  while suggestions.size < limit {
    invariant every each in suggestions { ledger.has_account(each.note) }
    invariant if overall is some(accounts) {
      every each in suggestions { accounts.has_account(each.note) }
    }

    candidate = ranking.next(edit candidates) else break
    (note, change) = (candidate.note, candidate.change)
    if not focus.has(score.notes[note]) { panic("every candidate is in the focus") }
    if revision.changes[note] is not none or ledger.is_blocked(note, change) { continue }

    saving = candidate.saving()
    if not revision.allows(note, change) { continue }
    entry = ledger.review(note, change, saving) else continue
    if edit overall is some(accounts) {
      beyond = focus.saving_beyond(acoustics, Swap(score.notes[note], change))
      if not accounts.admit(note, change, saving + beyond) { continue }
    }

    ledger.enter(entry)
    revision.add(note, change)
    suggestions.push(Suggestion { note, change, saving, sure_saving: saving, sure_overall: saving })
  }

  for edit suggestion in suggestions {
    suggestion.sure_saving = ledger.sure_saving(suggestion.note)
    suggestion.sure_overall = if overall is some(accounts) {
      accounts.sure_saving(suggestion.note)
    } else {
      suggestion.sure_saving
    }
  }

  Advice { score, revision, suggestions }
}

pub spec fn is_in(revision: Revision, suggestion: Suggestion) -> Bool {
  suggestion.note < revision.changes.size and revision.changes[suggestion.note] == suggestion.change
}
