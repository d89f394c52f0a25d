import ./pieces { Piece }
import ./plain

fn check_against_plain(piece: Piece) {
  measured = piece.measure()
  tones = plain.tones(piece.instrument, piece.score.notes)
  total = plain.total(piece.instrument, piece.score.notes)

  expect plain.agree(measured.total(), total, total)
  expect measured.by_bar.size == piece.score.bars.size
  for i, bar in piece.score.bars {
    (from, until) = (F64(bar.start) / 1e6, F64(bar.end) / 1e6)
    expected = plain.sum_pairs(tones, (a, b) => plain.pair_during(a, b, from, until))
    expect plain.agree(measured.by_bar[i], expected, total)
  }
}

test "each bar's roughness is the plain sum over all pairs" (seed: u64) {
  check_against_plain(pieces.generate(seed, bar_count: 10, notes_per_bar: 5))
}

test "so it is for bells with many overtones" (seed: u64) {
  check_against_plain(pieces.generate_wide(seed, bar_count: 5))
}

test "bells ring on from one batch of bars to the next" {
  var text = "reach hand C4 D4 stretch 2 travel 9\nbar 1 beats 1 tempo 600\n1 C4 f hand\n"
  for bar in 2..=barlines.most + 75 {
    text.add("bar {bar}\n")
    if bar % 64 == 0 { text.add("1.5 D4 p hand\n") }
  }

  check_against_plain(pieces.of("C4 262 0 90\nC4 310 -3 40\nD4 294 0 70", text))
}

test "bars that sound alike tie exactly, in whichever passage and batch they come" {
  var text = "reach hand C3 D6 stretch 38 travel 9\n"
  for bar in 1..=300 {
    text.add("bar {bar} beats 3 tempo 70\n1 C3 f hand\n2 D3 p hand\n2.5 C5 mf hand\n")
  }

  piece = pieces.of(pieces.wide_bells(each(u64(1), 2, 3), [48, 50, 72]), text)
  by_bar = piece.measure().by_bar
  expect by_bar[50] > 1.0 and by_bar[50..].all(points => points == by_bar[50])
}

// The plain version integrates by a formula too, so this checks both by sampling.
test "a bar's roughness is the area under the roughness at each instant" {
  piece = pieces.of(
    "C4 262 0 9\nC4 310 -3 4\nD4 294 -2 7",
    "reach hand C4 D4 stretch 2 travel 9\nbar 1 beats 2 tempo 60\n1 C4 f hand\nbar 2\n1.5 D4 p hand",
  )
  tones = plain.tones(piece.instrument, piece.score.notes)
  var area = 0.0
  for step in 2000..4000 {
    area += plain.sum_pairs(tones, (a, b) => plain.pair_at(a, b, (F64(step) + 0.5) / 1e3)) / 1e3
  }

  expect area > 1.0 and piece.measure().by_bar[1].is_near(area, 1e-4)
}

test "the roughest bars come first, ties go to the earlier, and silent bars are left out" {
  measured = Roughness { by_bar: [2.0, 0.001, 7.0, 2.0, 3.0], clashes: [], ring_out: 9.0 }
  expect measured.roughest_bars(9) == [2, 4, 0, 3]
  expect measured.roughest_bars(2) == [2, 4]
}
