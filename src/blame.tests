import ./pieces
import ./plain { Tone }

test "a bell that's still ringing from an earlier bar is named" {
  piece = pieces.of(
    "C4 131 0 30\nC4 262 0 30\nD4 280 0 30\nD4 900 0 30\nC6 4000 0 30",
    "reach hand C4 C6 stretch 0 travel 9\nbar 1 beats 2 tempo 60\n1 C4 f hand\nbar 2\nbar 3\n"
      + "1 C6 f hand\n2 D4 f hand",
  )
  some([clash]) = find(piece.acoustics, piece.score, [2], 1).get(2) else panic("there's a clash")

  expect (
    clash.lower.note.name(),
    piece.score.bar_of(clash.lower.note).number,
    clash.lower.overtone,
  ) == ("C4", 1, 1)
  expect (
    clash.upper.note.name(),
    piece.score.bar_of(clash.upper.note).number,
    clash.upper.overtone,
  ) == ("D4", 3, 0)
}

fn is_between(a: Tone, b: Tone, first: Int, second: Int) -> Bool {
  (a.bell, b.bell) == (first, second) or (b.bell, a.bell) == (first, second)
}

fn is_overtone(tone: Tone, bell: Int, overtone: Int) -> Bool {
  tone.bell == bell and tone.name == "overtone {overtone}"
}

test "the clashes are the plain sum's, worst first, with none left out" (seed: u64) {
  piece = pieces.generate(seed, bar_count: 5, notes_per_bar: 5)
  tones = plain.tones(piece.instrument, piece.score.notes)
  total = plain.total(piece.instrument, piece.score.notes)
  found = find(piece.acoustics, piece.score, [4, 1, 2], 1000)
  expect found.keys() == [1, 2, 4]

  for index, clashes in found {
    (from, until) =
      (F64(piece.score.bars[index].start) / 1e6, F64(piece.score.bars[index].end) / 1e6)
    expect clashes.map(clash => -clash.points).is_sorted()
    for lower, _ in piece.instrument.bells {
      for upper, _ in piece.instrument.bells {
        if upper < lower { continue }
        both = tones.filter(tone => tone.bell == lower or tone.bell == upper)
        expected = plain.sum_pairs(both, (a, b) => {
          if is_between(a, b, lower, upper) { plain.pair_during(a, b, from, until) } else { 0.0 }
        })

        named = clashes.filter(c => (c.lower.note.pitch, c.upper.note.pitch) == (lower, upper))
        expect named.size == Int(expected >= 0.01)
        [clash] = named else continue
        expect plain.agree(clash.points, expected, total)

        // Generated bells have up to three overtones.
        by_overtones = List.filled_by(9, at => plain.sum_pairs(both, (a, b) => {
          is_pair = is_overtone(a, lower, at / 3) and is_overtone(b, upper, at % 3)
            or is_overtone(b, lower, at / 3) and is_overtone(a, upper, at % 3)
          if is_pair { plain.pair_during(a, b, from, until) } else { 0.0 }
        }))

        worst = by_overtones[clash.lower.overtone * 3 + clash.upper.overtone]
        expect by_overtones.all(points => points <= worst)
      }
    }
  }
}
