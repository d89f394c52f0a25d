import random
import ./pieces { Piece }

// Offers every change that saves something, in a shuffled order.
fn offers_for(piece: Piece, seed: u64) -> List<(Size, Change, Points)> {
  var offers = List<(Size, Change, Points)>(), rng = random.new(seed), whole = 0.0
  for (i, change, saving) in piece.savings() {
    if change is :omit { whole = saving }
    if saving > 0.1 * whole { offers.push((i, change, saving)) }
  }

  rng.shuffle(edit offers)
  offers
}

// The plain way to keep the accounts: the referee counts every overlap. Returns, for each change
// that's let in, its offer and what it's sure to save.
fn plain_accounts(piece: Piece, offers: [(Size, Change, Points)]) -> List<(Int, Points)> {
  var referee = Referee(piece.instrument, piece.acoustics.horizon), accounts = List<(Int, Points)>()
  for offer, (note, change, saving) in offers {
    if accounts.any(account => offers[account.0].0 == note) { continue }
    var after = copy accounts, own = saving
    for edit account in after {
      (other, other_change, _) = offers[account.0]
      overlap =
        referee.overlap((piece.score.notes[note], change), (piece.score.notes[other], other_change))
      account.1 -= max(overlap, 0.0)
      own -= max(overlap, 0.0)
    }

    after.push((offer, own))
    if after.all(((i, sure)) => sure >= 0.01 and sure >= offers[i].2 / 2.0) { accounts = after }
  }

  accounts
}

test "the ledger lets in just the changes that counting every overlap would" (
  seed: u64,
  is_crowded: Bool,
) {
  piece = pieces.generate_wide(seed, bar_count: 60)
  offers = offers_for(piece, seed)
  var ledger = Ledger(piece.instrument, piece.acoustics, piece.score, is_crowded)
  var let_in = List<Int>()
  for offer, (note, change, saving) in offers {
    if let_in.any(earlier => offers[earlier].0 == note) { continue }
    is_blocked = ledger.is_blocked(note, change)
    if ledger.admit(note, change, saving) {
      expect not is_blocked
      let_in.push(offer)
    }
  }

  expected = plain_accounts(piece, offers)
  expect let_in == expected.map(account => account.0)
  for (offer, sure) in expected {
    (note, _, saving) = offers[offer]
    expect saving / 2.0 - 1e-9 <= ledger.sure_saving(note) <= sure + 1e-9
    expect is_crowded or ledger.sure_saving(note).is_near(sure, 1e-9)
  }
}

// Each note's overlap with the other is exactly all that the two make together.
test "a call that's within rounding goes to the referee" {
  piece = pieces.of(
    "C4 262 0 9\nD4 294 0 9",
    "reach h C4 D4 stretch 2 travel 9\nbar 1 beats 2 tempo 60\n1 C4 mf h\n1 D4 mf h",
  )
  overlap = overlaps.between(
    piece.acoustics,
    Swap(piece.score.notes[0], :omit),
    Swap(piece.score.notes[1], :omit),
  )
  var ledger = Ledger(piece.instrument, piece.acoustics, piece.score, each(true, false))
  expect ledger.admit(0, :omit, 2.0 * overlap) and ledger.referee is none

  // The referee finds that the saving is really just the overlap.
  expect not ledger.admit(1, :omit, 3.0 * overlap) and ledger.referee is not none
}
