import ./pieces

test "every overlap within the radius is within its bounds, and those are close" (
  seed: u64,
  tenths: u8,
) {
  piece = pieces.generate_wide(seed, bar_count: 10)
  (acoustics, notes) = (piece.acoustics, piece.score.notes[..])
  table = Estimates(acoustics, notes, Int(tenths) * 100_000)
  swaps = piece.every_change().map(((i, change)) => Swap(notes[i], change))
  for a in swaps {
    for b in swaps {
      if (b.onset - a.onset).abs() > table.radius { continue }
      (least, most) = table.bounds(table.sketch(a), table.sketch(b), b.onset - a.onset)
      expect least - 1e-11 <= overlaps.between(acoustics, a, b) <= most + 1e-11
      expect a.onset != b.onset or most - least < 0.1
    }
  }
}
