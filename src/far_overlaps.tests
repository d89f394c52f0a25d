import ./pieces { Piece }
import ./plain
import ./voicing { Change }

test "no choice of far changes overlaps a change by more than its ceiling" (seed: u64, tenths: u8) {
  piece = pieces.generate_wide(seed, bar_count: 20)
  check_ceilings(piece, Int(tenths) * 100_000, 0.0, (a, b) => {
    overlaps.between(piece.acoustics, Swap(a.0, a.1), Swap(b.0, b.1))
  })
}

// The ceilings leave out what has faded. The ledger allows 1e-11 for that, and for rounding.
test "far overlaps stay under their ceiling by the plain sum, on extreme bells" (
  seed: u64,
  part: u8,
) {
  piece = pieces.generate_extreme(seed, bar_count: 6)
  distance = piece.acoustics.horizon * part * part / 255 / 255
  check_ceilings(piece, distance, 1e-12, (a, b) => plain.overlap(piece.instrument, a, b))
}

// Looking back, the stream never adds to the burst before it. Looking forward from the D, it does.
test "far overlaps stay under their ceiling when the strikes pile up higher ahead than behind" {
  var text = "reach h C4 D4 stretch 2 travel 9\nbar 1 beats 200 tempo 60\n31 D4 pp h\n"
  for i in 0..160 {
    text.add("1.{i.zero_pad(4)} C4 pp h\n61.{i.zero_pad(4)} C4 pp h\n")
  }

  for i in 0..320 { text.add("{62.0 + F64(i) / 16.0} C4 pp h\n") }
  piece = pieces.of("C4 262 0 69\nD4 294 0 69", text)
  check_ceilings(piece, 29_000_000, 0.0, (a, b) => {
    overlaps.between(piece.acoustics, Swap(a.0, a.1), Swap(b.0, b.1))
  })
}

fn check_ceilings(
  piece: Piece,
  distance: Microseconds,
  slack: Points,
  overlap: fn((Note, Change), (Note, Change)) -> Points,
) {
  (acoustics, notes) = (piece.acoustics, piece.score.notes[..])
  ceilings = Crowding(acoustics, notes).beyond(acoustics, distance)
  changes = piece.every_change()
  for (own, change) in changes {
    var worst = List.filled(notes.size, 0.0)
    for (i, other) in changes {
      if (notes[i].onset - notes[own].onset).abs() <= distance { continue }
      worst[i] = max(worst[i], overlap((notes[own], change), (notes[i], other)))
    }

    expect worst.sum() <= ceilings.of(Swap(notes[own], change)) * (1.0 + 1e-12) + slack
  }
}
