import ./pieces
import ./plain
import ./referee { Referee }

test "a change saves what the plain total falls by" (seed: u64) {
  piece = pieces.generate(seed, bar_count: 4, notes_per_bar: 4)
  notes = piece.score.notes
  total = plain.total(piece.instrument, notes)
  found = exposures(piece.acoustics, piece.score)
  for (i, change) in piece.every_change() {
    after = plain.total(piece.instrument, plain.revise(notes, [(i, change)]))
    expect plain.agree(
      saving(piece.acoustics, notes[i], found[i], change),
      total - after,
      total + after,
    )
  }
}

test "two changes save the sum of their savings, less their overlap" (seed: u64) {
  piece = pieces.generate(seed, bar_count: 2, notes_per_bar: 4)
  (acoustics, notes) = (piece.acoustics, piece.score.notes)
  total = plain.total(piece.instrument, notes)
  found = exposures(acoustics, piece.score)
  for (i, first) in piece.every_change() {
    for (j, second) in piece.every_change() {
      if i == j { continue }
      apart =
        saving(acoustics, notes[i], found[i], first) + saving(acoustics, notes[j], found[j], second)
      (a, b) = (Swap(notes[i], first), Swap(notes[j], second))
      after = plain.total(piece.instrument, plain.revise(notes, [(i, first), (j, second)]))
      expect plain.agree(
        apart - overlap(acoustics, a, b),
        total - after,
        total + after + apart.abs(),
      )
    }
  }
}

test "savings are right where passages meet, with bells of many overtones" (seed: u64) {
  piece = pieces.generate_wide(seed, bar_count: 140)
  found = exposures(piece.acoustics, piece.score)
  var referee = Referee(piece.instrument, piece.acoustics.horizon)
  for (i, change) in piece.every_change() {
    if (piece.score.bar_of(piece.score.notes[i]).number + 1) % 64 > 2 { continue }
    fast = saving(piece.acoustics, piece.score.notes[i], found[i], change)
    expect plain.agree(fast, referee.saving(piece.score, i, change), 1.0 + found[i].written)
  }
}
