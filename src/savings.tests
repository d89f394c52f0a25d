import ./overlaps { Swap }
import ./pieces
import ./plain
import ./referee { Referee }

test "a change saves what the plain total falls by" (seed: u64) {
  piece = pieces.generate(seed, bar_count: 4, notes_per_bar: 4)
  notes = piece.score.notes
  total = plain.total(piece.instrument, notes)
  for (i, change, saving) in piece.savings() {
    after = plain.total(piece.instrument, plain.revise(notes, [(i, change)]))
    expect plain.agree(saving, total - after, total + after)
  }
}

test "in a passage, a change saves what the plain sum over those bars falls by" (seed: u64) {
  piece = pieces.generate(seed, bar_count: 6, notes_per_bar: 4).aimed_anywhere(seed)
  (notes, from, until) = (piece.score.notes[..], F64(piece.focus.start), F64(piece.focus.end))
  before = plain.during(piece.instrument, notes, from, until)
  for (i, change, saving) in piece.savings() {
    revised = plain.revise(notes, [(i, change)])
    after = plain.during(piece.instrument, revised, from, until)
    whole = plain.total(piece.instrument, notes) + plain.total(piece.instrument, revised)
    expect plain.agree(saving, before - after, 1.0 + whole)
  }
}

test "two changes save the sum of their savings, less their overlap" (seed: u64) {
  piece = pieces.generate(seed, bar_count: 2, notes_per_bar: 4)
  (acoustics, notes) = (piece.acoustics, piece.score.notes)
  total = plain.total(piece.instrument, notes)
  found = piece.savings()
  for (i, first, first_saving) in found {
    for (j, second, second_saving) in found {
      if i == j { continue }
      apart = first_saving + second_saving
      (a, b) = (Swap(notes[i], first), Swap(notes[j], second))
      after = plain.total(piece.instrument, plain.revise(notes, [(i, first), (j, second)]))
      expect plain.agree(
        apart - overlaps.between(acoustics, a, b),
        total - after,
        total + after + apart.abs(),
      )
    }
  }
}

test "savings are right where segments meet, with bells of many overtones" (seed: u64) {
  piece = pieces.generate_wide(seed, bar_count: 140)
  var referee = Referee(piece.instrument, piece.acoustics.horizon), whole = 0.0
  for (i, change, saving) in piece.savings() {
    if change is :omit { whole = saving }
    if (piece.score.bar_of(piece.score.notes[i]).number + 1) % 64 > 2 { continue }
    expect plain.agree(saving, referee.saving(piece.score, i, change), 1.0 + whole)
  }
}

// Each is held to the roughness that its own notes are part of, however rough the rest may be.
test "savings and overlaps, both fast and refereed, are the plain sum's on extreme bells" (
  seed: u64,
) {
  piece = pieces.generate_extreme(seed, bar_count: 4)
  (instrument, notes) = (piece.instrument, piece.score.notes[..])
  var referee = Referee(instrument, piece.acoustics.horizon), whole = 0.0
  found = piece.savings()
  for (i, change, saving) in found {
    expected = plain.savings(instrument, notes, [(i, change)])[0].alone
    if change is :omit { whole = expected }
    scale = 1.0 + whole + expected.abs()
    expect plain.agree(saving, expected, scale)
    expect plain.agree(referee.saving(piece.score, i, change), expected, scale)
    for (j, other, other_saving) in found {
      if j >= i { break }
      a = (notes[i], change)
      b = (notes[j], other)
      overlap = plain.overlap(instrument, a, b)
      both = scale + other_saving.abs() + overlap.abs()
      fast = overlaps.between(piece.acoustics, Swap(notes[i], change), Swap(notes[j], other))
      expect plain.agree(fast, overlap, both) and plain.agree(referee.overlap(a, b), overlap, both)
    }
  }
}
