import random
import ./pieces { Piece }
import ./plain

fn Ledger.admit(edit self, note: Size, change: Change, saving: Points) -> Bool {
  @enter(@review(note, change, saving) else return false)
  true
}

// Offers every change that saves something, in a shuffled order.
fn offers_for(piece: Piece, seed: u64) -> List<(Size, Change, Points)> {
  var offers = List<(Size, Change, Points)>(), rng = random.new(seed), whole = 0.0
  for (i, change, saving) in piece.savings() {
    if change is :omit { whole = saving }
    if saving > 0.1 * whole { offers.push((i, change, saving)) }
  }

  rng.shuffle(edit offers)
  offers
}

// The plain way to keep the accounts: the referee counts every overlap, or in a passage the plain
// sum does. Returns, for each change that's let in, its offer and what it's sure to save.
fn plain_accounts(piece: Piece, offers: [(Size, Change, Points)]) -> List<(Int, Points)> {
  var referee = Referee(piece.instrument, piece.acoustics.horizon), accounts = List<(Int, Points)>()
  for offer, (note, change, saving) in offers {
    if accounts.any(account => offers[account.0].0 == note) { continue }
    var after = copy accounts, own = saving
    for edit account in after {
      (other, other_change, _) = offers[account.0]
      a = (piece.score.notes[note], change)
      b = (piece.score.notes[other], other_change)
      overlap = if piece.focus.is_whole_piece() {
        referee.overlap(a, b)
      } else {
        plain.overlap(piece.instrument, a, b, F64(piece.focus.end))
      }

      account.1 -= max(overlap, 0.0)
      own -= max(overlap, 0.0)
    }

    after.push((offer, own))
    if after.all(((i, sure)) => sure >= 0.01 and sure >= offers[i].2 / 2.0) { accounts = after }
  }

  accounts
}

test "the ledger lets in just the changes that counting every overlap would" (
  seed: u64,
  is_crowded: Bool,
) {
  piece = pieces.generate_wide(seed, bar_count: 60)
  _ = check_ledger(piece, offers_for(piece, seed), is_crowded, 0.0)
}

// Savings run to millions of points here, so there's more to lose in rounding.
test "the ledger lets in just what counting every overlap would, on extreme bells" (
  seed: u64,
  is_crowded: Bool,
) {
  piece = pieces.generate_extreme(seed, bar_count: 30)
  _ = check_ledger(piece, offers_for(piece, seed), is_crowded, 1e-12)
}

test "the ledger lets in just what counting every overlap would, in a passage" (
  seed: u64,
  is_crowded: Bool,
) {
  piece = pieces.generate(seed, bar_count: 60, notes_per_bar: 4).aimed_anywhere(seed)
  _ = check_ledger(piece, offers_for(piece, seed), is_crowded, 0.0)
}

// Returns the ledger once it has had every offer. Its figures may be out by `part` of a saving.
fn check_ledger(
  piece: Piece,
  offers: [(Size, Change, Points)],
  is_crowded: Bool,
  part: F64,
) -> Ledger {
  var ledger = Ledger(piece.instrument, piece.acoustics, piece.score, piece.focus, is_crowded)
  var let_in = List<Int>()
  for offer, (note, change, saving) in offers {
    if let_in.any(earlier => offers[earlier].0 == note) { continue }
    is_blocked = ledger.is_blocked(note, change)
    if ledger.admit(note, change, saving) {
      expect not is_blocked
      let_in.push(offer)
    }
  }

  expected = plain_accounts(piece, offers)
  expect let_in == expected.map(account => account.0)
  for (offer, sure) in expected {
    (note, _, saving) = offers[offer]
    slack = 1e-9 + part * saving
    expect saving / 2.0 - slack <= ledger.sure_saving(note) <= sure + slack
    expect is_crowded or ledger.sure_saving(note).is_near(sure, slack)
  }

  ledger
}

// Each note's overlap with the other is exactly all that the two make together.
test "a call that's within rounding goes to the referee" {
  piece = pieces.of(
    "C4 262 0 9\nD4 294 0 9",
    "reach h C4 D4 stretch 2 travel 9\nbar 1 beats 2 tempo 60\n1 C4 mf h\n1 D4 mf h",
  )
  overlap = overlaps.between(
    piece.acoustics,
    Swap(piece.score.notes[0], :omit),
    Swap(piece.score.notes[1], :omit),
  )
  var ledger =
    Ledger(piece.instrument, piece.acoustics, piece.score, piece.focus, each(true, false))
  expect ledger.admit(0, :omit, 2.0 * overlap) and ledger.referee is none

  // The referee finds that the saving is really just the overlap.
  expect not ledger.admit(1, :omit, 3.0 * overlap) and ledger.referee is not none
}

test "in a passage, the referee counts only what's heard there" {
  piece = pieces.of(
    "C4 262 0 9\nD4 294 0 9\nD4 9000 0 9\nD4 9200 0 9",
    "reach h C4 D4 stretch 2 travel 9\nbar 1 beats 1 tempo 600\n1 C4 mf h\n1 D4 mf h\nbar 2",
  ).aimed_at(Span { start: 0, end: 1 })
  (notes, end) = (piece.score.notes[..], F64(piece.focus.end))
  var ledger =
    Ledger(piece.instrument, piece.acoustics, piece.score, piece.focus, each(true, false))
  expect ledger.admit(0, :soften(:mp), 99.0)

  var account = Account {
    ..ledger.account(0),
    swap: Swap(notes[1], :omit),
    offset: 1,
    turn: 1,
    change: :omit,
  }

  ledger.hand_to_referee(0, edit account)
  saving = plain.during(piece.instrument, notes, 0.0, end)
    - plain.during(piece.instrument, notes[..1], 0.0, end)
  overlap = plain.overlap(piece.instrument, (notes[0], :soften(:mp)), (notes[1], :omit), end)
  expect account.saving.is_near(saving, 1e-11) and account.balance.is_near(saving - overlap, 1e-11)
}

test "an account that the referee would leave short pays nothing more, and keeps its figure" {
  piece = pieces.of(
    "C4 262 0 9\nD4 294 -80 9",
    "reach h C4 D4 stretch 2 travel 9\nbar 1 beats 2 tempo 60\n1 C4 mf h\n1 D4 mf h",
  )
  (first, second) = (Swap(piece.score.notes[0], :omit), Swap(piece.score.notes[1], :omit))
  saving = 0.01 + overlaps.between(piece.acoustics, first, second)
  var ledger =
    Ledger(piece.instrument, piece.acoustics, piece.score, piece.focus, each(true, false))
  expect ledger.admit(0, :omit, saving)

  before = ledger.sure_saving(0)
  expect not ledger.admit(1, :omit, 1.0) and ledger.referee is not none
  expect ledger.sure_saving(0) == before
}

// The D clashes as much with the C before it as with the one after, so omitting either C leaves the
// D with just half of its saving. There's only room to omit the B too if it comes so late that its
// overlap with the D is lost in rounding. The C and the B have plenty of roughness of their own.
fn close_call(last_beat: Int) -> Piece {
  pieces.of(
    "C4 262 0 9\nC4 9000 9 9\nC4 9200 9 9\nD4 294 0 9\nB5 988 0 1\nB5 1047 0 1",
    "reach h C4 B5 stretch 30 travel 9\nbar 1 beats 99 tempo 60\n"
      + "1 C4 mf h\n2 D4 mf h\n3 C4 mf h\n{last_beat} B5 mf h",
  )
}

test "the referee decides what a suggestion with nothing to spare can afford" {
  var outcomes = Set<Size>()
  is_crowded = each(true, false)
  order: [Size; 4] = each([1, 0, 2, 3], [0, 1, 2, 3], [1, 3, 0, 2], [3, 1, 2, 0])
  for last_beat in 10..30 {
    piece = close_call(last_beat)
    var referee = Referee(piece.instrument, piece.acoustics.horizon)
    offers = order.map(i => (i, Change.omit, referee.saving(piece.score, i, :omit)))
    ledger = check_ledger(piece, offers, is_crowded, 0.0)
    expect ledger.pages[0].accounts.any(account => ledger.is_refereed(account))
    outcomes.add(ledger.count)
  }

  expect outcomes == Set.of([2, 3])
}
