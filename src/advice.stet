// Chooses the changes to suggest: the best candidates that are playable, and are sure to help.
import ./acoustics { Acoustics, noticeable }
import ./books { Books }
import ./candidates { Candidate, Candidates }
import ./focus { Focus }
import ./instrument { Instrument }
import ./performance { Performance }
import ./pitch { Pitch }
import ./score { Score }
import ./spectrum { Points }
import ./ranking { Ranking }
import ./voicing { Change, Revision }

pub data Suggestion {
  note: Size,  // an index into the score's notes
  change: Change,
  // What it takes off the roughness in the focus.
  saving: Points,       // if it's the only one that's taken
  sure_saving: Points,  // at least, even if the others that are taken are the worst for it
  // What it's as sure to take off the whole piece.
  sure_overall: Points,
}

// The report lists the suggestions. The revised figures and the saved score follow the revision.
pub type Advice {
  pub readonly score: read Score,
  pub readonly revision: Revision,
  pub readonly suggestions: List<Suggestion>,
}
  claim @revision.notes == @score.notes

  // The two agree: each suggestion is made, once, and nothing else is changed.
  claim lists_exactly(@suggestions, @revision)

  // Each suggestion is worked out to save something, whichever others are taken.
  claim every each in @suggestions { each.saving >= noticeable and each.sure_saving >= noticeable }

  // That goes for the whole piece too, whatever the focus.
  claim every each in @suggestions { each.sure_overall >= noticeable }

pub spec fn lists_exactly(suggestions: [Suggestion], revision: Revision) -> Bool {
  every suggestion in suggestions { is_in(revision, suggestion) }
    and suggestions.all_distinct(suggestion => suggestion.note)
    and every note, change in revision.changes {
      change is none or any suggestion in suggestions { suggestion.note == note }
    }
}

// The score with every suggestion taken.
pub fn Advice.performance(self) -> Performance {
  claim result.revision is some(revision) and identical(revision, @revision)

  performance.revised(@score, @revision)
}

// A note has up to four candidates, of which one at most is taken, and many are out of reach or
// overlap too much with better ones. If this is too few, a segment is swept again, which only costs
// time.
const candidates_for_each_suggestion = 16

// No score that fits in memory has this many notes. It keeps a huge --changes from overflowing.
const most_suggestions = 1 << 40

// How many of a segment's candidates are likely to be enough for `limit` suggestions. A shortlist
// needs some room even if that's 0, so this allows for one more.
pub fn candidates_needed(limit: Size) -> Size {
  (min(limit, most_suggestions) + 1) * candidates_for_each_suggestion
}

// Returns up to `limit` suggestions, best first.
pub fn advise(
  instrument: Instrument,
  acoustics: Acoustics,
  score: Score,
  focus: Focus,
  edit candidates: Candidates,
  limit: Size,
) -> Advice {
  from score, instrument

  // Every suggestion has passed the rules in voicing.stet, for this score and this instrument.
  claim result.revision.notes == score.notes
  claim every key: Pitch { result.revision.bells.has(key) == instrument.bells.has(key) }
  claim result.suggestions.size <= limit

  // No note outside the focus is changed.
  claim every i, note in score.notes { focus.has(note) or result.revision.changes[i] is none }

  var revision = Revision(instrument, score), chosen = List<Candidate>()
  var books = Books(instrument, acoustics, score, focus, limit)
  var ranking = Ranking(instrument, acoustics, score, focus)
  while chosen.size < limit {
    invariant every each in chosen { books.has_account(each.note) and each.saving() >= noticeable }
    invariant every each in chosen {
      each.note < revision.changes.size and revision.changes[each.note] == each.change
    }

    invariant chosen.all_distinct(each => each.note)
    invariant every note, change in revision.changes {
      change is none or any each in chosen { each.note == note }
    }

    candidate = ranking.next(edit candidates) else break
    (note, change) = (candidate.note, candidate.change)
    if not focus.has(score.notes[note]) { panic("every candidate is in the focus") }

    // The quickest tests come first.
    if revision.changes[note] is not none or books.is_blocked(note, change) { continue }
    if revision.allows(note, change) and books.admit(note, change, candidate.saving()) {
      revision.add(note, change)
      chosen.push(candidate)
    }
  }

  // Each later change may take from what an earlier one is sure of, so that's only known now.
  suggestions = chosen.map(candidate => {
    (note, change) = (candidate.note, candidate.change)
    (sure_saving, sure_overall) = books.sure_savings(note)
    Suggestion { note, change, saving: candidate.saving(), sure_saving, sure_overall }
  })

  Advice { score, revision, suggestions }
}

pub spec fn is_in(revision: Revision, suggestion: Suggestion) -> Bool {
  suggestion.note < revision.changes.size and revision.changes[suggestion.note] == suggestion.change
}
