import ./pieces { Piece }

test "every overlap within the radius is within its bounds, and those are close" (
  seed: u64,
  tenths: u8,
) {
  widest = check_bounds(pieces.generate_wide(seed, bar_count: 10), Int(tenths) * 100_000)
  expect widest < 0.1
}

test "every overlap within the radius is within its bounds, on extreme bells" (seed: u64) {
  piece = pieces.generate_extreme(seed, bar_count: 10)
  _ = check_bounds(piece, piece.acoustics.horizon * 16 / 100)
}

// Returns the most that the bounds are apart for two changes on the same beat.
fn check_bounds(piece: Piece, radius: Microseconds) -> Points {
  (acoustics, notes) = (piece.acoustics, piece.score.notes[..])
  table = Estimates(acoustics, notes, radius)
  swaps = piece.every_change().map(((i, change)) => Swap(notes[i], change))
  var widest = 0.0
  for a in swaps {
    for b in swaps {
      if (b.onset - a.onset).abs() > table.radius { continue }
      (least, most) = table.bounds(table.sketch(a), table.sketch(b), b.onset - a.onset)
      expect least - 1e-11 <= overlaps.between(acoustics, a, b) <= most + 1e-11
      if a.onset == b.onset { widest = max(widest, most - least) }
    }
  }

  widest
}
