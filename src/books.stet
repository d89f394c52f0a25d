// The ledgers that a change has to get into before it's suggested.
//
// The focus has one, in which each change keeps half of its saving. A shift can help a passage and
// harm the bars after it, so beside a passage's ledger there's another for the whole piece.
import ./acoustics { Acoustics, noticeable }
import ./focus { Focus, whole_piece }
import ./instrument { Instrument }
import ./ledger { Ledger }
import ./overlaps { Swap }
import ./score { Score }
import ./spectrum { Points }
import ./voicing { Change }

pub type Books {
  acoustics: read Acoustics,
  score: read Score,
  focus: read Focus,
  in_focus: Ledger,
  overall: Ledger?,  // unless the focus is the whole piece
}

// Counting every overlap takes time that grows with the square of the number of suggestions. Up to
// about this many, that's still quicker than making the tables from which a ledger estimates them.
pub const few_changes = 200

// `limit` is the most changes that will be let in.
pub fn Books.new(
  instrument: Instrument,
  acoustics: Acoustics,
  score: Score,
  focus: Focus,
  limit: Size,
) -> Books {
  is_crowded = min(limit, score.notes.size) > few_changes
  in_focus = Ledger(instrument, acoustics, score, focus, is_crowded)
  overall = if focus.is_whole_piece() {
    none
  } else {
    Ledger(instrument, acoustics, score, whole_piece(score), is_crowded, keeps_half: false)
  }

  Books { acoustics, score, focus, in_focus, overall }
}

// Whether a change to the note has been let in.
pub spec fn Books.has_account(self, note: Size) -> Bool {
  @in_focus.has_account(note) and if @overall is some(ledger) { ledger.has_account(note) }
}

// What the change to a note is sure to take off the focus, and off the whole piece.
pub fn Books.sure_savings(self, note: Size) -> (Points, Points) {
  proved require @has_account(note)
  claim result.0 >= noticeable and result.1 >= noticeable

  in_focus = @in_focus.sure_saving(note)
  (in_focus, if @overall is some(ledger) { ledger.sure_saving(note) } else { in_focus })
}

// A quick look, which finds most of the changes that `admit` would turn away.
pub inline fn Books.is_blocked(edit self, note: Size, change: Change) -> Bool {
  @in_focus.is_blocked(note, change)
}

// Lets a change into every ledger, or into none if one has no room for it. `saving` is what it
// takes off the focus. Its note mustn't have a change already.
pub fn Books.admit(edit self, note: Size, change: Change, saving: Points) -> Bool {
  claim if result { saving >= noticeable and @has_account(note) }

  // Whether or not it's let in, every earlier one is still sure to save something.
  claim every other: Size {
    if (old self).has_account(other) {
      @has_account(other)
        and @sure_savings(other).0 >= noticeable
        and @sure_savings(other).1 >= noticeable
    }
  }

  entry = @in_focus.review(note, change, saving) else return false
  if edit @overall is some(ledger) {
    beyond = @focus.saving_beyond(@acoustics, Swap(@score.notes[note], change))
    overall_entry = ledger.review(note, change, saving + beyond) else return false
    ledger.enter(overall_entry)
  }

  @in_focus.enter(entry)
  true
}
