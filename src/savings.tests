import ./pieces { Piece }
import ./plain
import ./referee { Referee }

fn every_change(piece: Piece) -> List<(Int, Change)> {
  var found = List<(Int, Change)>()
  for i, note in piece.score.notes {
    if note.is_melody { continue }
    found.push((i, :omit))
    if note.dynamic.softer is some(softer) { found.push((i, :soften(softer))) }
    for bell, _ in piece.instrument.bells {
      if (Int(bell) - note.pitch).abs() == 12 { found.push((i, :shift(bell))) }
    }
  }

  found
}

test "a change saves what the plain total falls by" (seed: u64) {
  piece = pieces.generate(seed, bar_count: 4, notes_per_bar: 4)
  notes = piece.score.notes
  total = plain.total(piece.instrument, notes)
  found = exposures(piece.acoustics, piece.score)
  for (i, change) in every_change(piece) {
    after = plain.total(piece.instrument, plain.revise(notes, [(i, change)]))
    expect plain.agree(
      saving(piece.acoustics, notes[i], found[i], change),
      total - after,
      total + after,
    )
  }
}

test "two changes save the sum of their savings, less their overlap" (seed: u64) {
  piece = pieces.generate(seed, bar_count: 2, notes_per_bar: 4)
  (acoustics, notes) = (piece.acoustics, piece.score.notes)
  total = plain.total(piece.instrument, notes)
  found = exposures(acoustics, piece.score)
  for (i, first) in every_change(piece) {
    for (j, second) in every_change(piece) {
      if i == j { continue }
      apart =
        saving(acoustics, notes[i], found[i], first) + saving(acoustics, notes[j], found[j], second)
      (a, b) = (Swap(notes[i], first), Swap(notes[j], second))
      after = plain.total(piece.instrument, plain.revise(notes, [(i, first), (j, second)]))
      expect plain.agree(
        apart - overlap(acoustics, a, b),
        total - after,
        total + after + apart.abs(),
      )
    }
  }
}

test "savings are right where passages meet, with bells of many overtones" (seed: u64) {
  piece = pieces.generate_wide(seed, bar_count: 140)
  found = exposures(piece.acoustics, piece.score)
  var referee = Referee(piece.instrument, piece.acoustics.horizon)
  for (i, change) in every_change(piece) {
    if (piece.score.bar_of(piece.score.notes[i]).number + 1) % 64 > 2 { continue }
    fast = saving(piece.acoustics, piece.score.notes[i], found[i], change)
    expect plain.agree(fast, referee.saving(piece.score, i, change), 1.0 + found[i].written)
  }
}
