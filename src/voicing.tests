import ./pieces { Piece }

// The hand can reach from C4 to C6. It stretches a fifth, and moves 10 semitones in a beat.
fn piece_of(notes: Str) -> Piece {
  bells = ["C3", "C4", "E4", "G4", "C5", "E5", "F5", "C6"].map(name => "{name} 440 0 9").join("\n")
  pieces.of(
    bells,
    "reach hand C4 C6 stretch 7 travel 10\nreach foot C3 C5 stretch 0 travel 1\n"
      + "bar 1 beats 99 tempo 60\n{notes}",
  )
}

fn allows(notes: Str, i: Size, change: Change) -> Bool {
  piece = piece_of(notes)
  Revision(piece.instrument, piece.score).allows(i, change)
}

test allows {
  "1 C4 f hand", 0, :soften(:mf)                          => true
  "1 C4 f hand", 0, :soften(:ff)                          => false
  "1 C4 f hand", 0, :shift(72)                            => true
  "1 C4 f hand", 0, :shift(84)                            => false
  "1 C4 f hand melody", 0, :omit                          => false
  "1 C4 f hand melody", 0, :soften(:mf)                   => false
  // There's no G5, and the hand can't get to C3.
  "1 G4 f hand", 0, :shift(79)                            => false
  "1 C4 f hand", 0, :shift(48)                            => false
  // A stretch of 7, then of 8, and then a key that's in use.
  "1 C6 f hand\n1 F5 f hand", 0, :shift(72)               => true
  "1 C6 f hand\n1 F5 f hand", 0, :soften(:mf)             => true
  "1 C4 f hand\n1 E4 f hand", 0, :shift(72)               => false
  "1 C4 f hand\n1 C5 f foot", 0, :shift(72)               => false
  // Leaps of an octave, with just enough time and just too little.
  "1 C4 f hand\n1.5 C4 f hand", 0, :shift(72)             => true
  "1 C4 f hand\n1.4999 C4 f hand", 0, :shift(72)          => false
  "1 C4 f hand\n1.4999 C4 f hand", 1, :shift(72)          => false
  "1 C3 f foot\n2 C4 f hand\n24 C4 f foot", 2, :shift(72) => false
  // A note that's out of reach as it's written isn't suggested again, more softly.
  "1 C3 f hand", 0, :soften(:mf)                          => false
  "1 C3 f hand", 0, :omit                                 => true
}

test "two shifts that are each in reach aren't both allowed if they pull a hand apart" {
  piece = piece_of("1 C5 f hand\n2 C5 f hand")
  var revision = Revision(piece.instrument, piece.score)
  expect revision.allows(0, :shift(60)) and revision.allows(1, :shift(84))

  revision.add(0, :shift(60))
  expect not revision.allows(1, :shift(84)) and revision.allows(1, :shift(60))
  expect not revision.allows(0, :omit)
  expect revision.played(0)?.pitch == 60 and revision.played(0, is_taken: false)?.pitch == 72
}

test "a shift can't rely on an omission, which the player may not take" {
  piece = piece_of("1 C4 f hand\n1 E4 f hand")
  var revision = Revision(piece.instrument, piece.score)
  revision.add(1, :omit)
  expect revision.played(1) is none and not revision.allows(0, :shift(72))
}

test "two hands with the same reach are still two hands" {
  piece = pieces.of(
    "C4 262 0 9\nE4 330 0 9\nC5 523 0 9",
    "reach a C4 C5 stretch 0 travel 1\nreach b C4 C5 stretch 0 travel 1\n"
      + "bar 1 beats 1 tempo 60\n1 C4 f a\n1 E4 f b",
  )
  expect Revision(piece.instrument, piece.score).allows(0, :shift(72))
}
