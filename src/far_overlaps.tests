import ./pieces

test "no choice of far changes overlaps a change by more than its ceiling" (seed: u64, tenths: u8) {
  piece = pieces.generate_wide(seed, bar_count: 20)
  (acoustics, notes, distance) = (piece.acoustics, piece.score.notes[..], Int(tenths) * 100_000)
  ceilings = Crowding(acoustics, notes).beyond(acoustics, distance)
  swaps = piece.every_change().map(((i, change)) => (i, Swap(notes[i], change)))
  for (_, swap) in swaps {
    var worst = List.filled(notes.size, 0.0)
    for (i, other) in swaps {
      if (other.onset - swap.onset).abs() <= distance { continue }
      worst[i] = max(worst[i], overlaps.between(acoustics, swap, other))
    }

    expect worst.sum() <= ceilings.of(swap) * (1.0 + 1e-12)
  }
}
