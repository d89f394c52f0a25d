import ./candidates { Kind }
import ./pieces { Piece }
import ./plain
import ./voicing { Change }

fn check_against_plain(piece: Piece) {
  measured = piece.measure()
  tones = plain.tones(piece.instrument, piece.score.notes)
  total = plain.total(piece.instrument, piece.score.notes)

  summary = survey(piece.acoustics, piece.score, piece.added(), 1, 0)
  expect plain.agree(summary.total, total, total)
  expect plain.agree(measured.sum(reading => reading.points) + summary.ring_out, total, total)
  expect measured.size == piece.score.bars.size
  for i, bar in piece.score.bars {
    (from, until) = (F64(bar.start), F64(bar.end))
    expected = plain.sum_pairs(tones, (a, b) => plain.pair_during(a, b, from, until))
    expect plain.agree(measured[i].points, expected, total)
  }
}

test "each bar's roughness is the plain sum over all pairs" (seed: u64) {
  check_against_plain(pieces.generate(seed, bar_count: 10, notes_per_bar: 5))
}

test "so it is for bells with many overtones" (seed: u64) {
  check_against_plain(pieces.generate_wide(seed, bar_count: 5))
}

test "so it is over the whole range of levels, decay times and frequencies" (seed: u64) {
  check_against_plain(pieces.generate_extreme(seed, bar_count: 6))
}

test "bells ring on from one batch of bars to the next" {
  var text = "reach hand C4 D4 stretch 2 travel 9\nbar 1 beats 1 tempo 600\n1 C4 f hand\n"
  for bar in 2..=barlines.most + 75 {
    text.add("bar {bar}\n")
    if bar % 64 == 0 { text.add("1.5 D4 p hand\n") }
  }

  check_against_plain(pieces.of("C4 262 0 90\nC4 310 -3 40\nD4 294 0 70", text))
}

test "bars that sound alike tie exactly, in whichever passage and batch they come" {
  var text = "reach hand C3 D6 stretch 38 travel 9\n"
  for bar in 1..=300 {
    text.add("bar {bar} beats 3 tempo 70\n1 C3 f hand\n2 D3 p hand\n2.5 C5 mf hand\n")
  }

  piece = pieces.of(pieces.wide_bells(each(u64(1), 2, 3), [48, 50, 72]), text)
  by_bar = piece.measure().map(reading => reading.points)
  expect by_bar[50] > 1.0 and by_bar[50..].all(points => points == by_bar[50])
}

// The plain version integrates by a formula too, so this checks both by sampling.
test "a bar's roughness is the area under the roughness at each instant" {
  piece = pieces.of(
    "C4 262 0 9\nC4 310 -3 4\nD4 294 -2 7",
    "reach hand C4 D4 stretch 2 travel 9\nbar 1 beats 2 tempo 60\n1 C4 f hand\nbar 2\n1.5 D4 p hand",
  )
  tones = plain.tones(piece.instrument, piece.score.notes)
  var area = 0.0
  for step in 2000..4000 {
    area += plain.sum_pairs(tones, (a, b) => plain.pair_at(a, b, (F64(step) + 0.5) * 1e3)) / 1e3
  }

  expect area > 1.0 and piece.measure()[1].points.is_near(area, 1e-4)
}

test "the roughest bars come first, ties go to the earlier, and silent bars are left out" {
  var readings =
    List.filled_by(5, bar => Reading { bar, points: [2.0, 0.001, 7.0, 2.0, 3.0][bar] }).reversed()
  keep_roughest(edit readings, 9)
  expect readings.map(reading => reading.bar) == [2, 4, 0, 3]
  keep_roughest(edit readings, 2)
  expect readings.map(reading => reading.bar) == [2, 4]
}

test "no bar passes its ceiling, and a few bars come out as they do among all" (
  seed: u64,
  is_wide: Bool,
) {
  piece = if is_wide {
    pieces.generate_wide(seed, bar_count: 150)
  } else {
    pieces.generate(seed, bar_count: 400, notes_per_bar: 3)
  }

  var all = piece.measure(3)
  added = piece.added()
  for bar, ceiling in ceilings(piece.acoustics, piece.score, added) {
    expect all[bar].points <= ceiling + 1e-11
  }

  count = 1 + Size(seed % 9)
  keep_roughest(edit all, count)
  expect survey(piece.acoustics, piece.score, added, count, 3).roughest == all
}

test "a quick reading is within its tolerance" (seed: u64) {
  piece = pieces.generate_wide(seed, bar_count: 20)
  (exact, tolerance) = (piece.measure(), each(0.001, 1.0, 300.0))
  bars = exact.map(reading => reading.bar)
  quick = measure(
    piece.acoustics,
    Performance { score: piece.score },
    piece.added(),
    bars,
    Options { tolerance },
  )
  for bar, reading in quick { expect reading.points.is_near(exact[bar].points, tolerance) }
}

test "the revised figures are those of the revised notes" (seed: u64, limit: u8) {
  piece = pieces.generate(seed, bar_count: 200, notes_per_bar: 3)
  found = piece.advise(Kind.all, limit % 8)
  changes: List<(Int, Change)> = found.suggestions.map(each => (each.note, each.change))
  afresh = Piece {
    ..piece,
    score: Score(piece.score.bars, plain.revise(piece.score.notes, changes)),
  }

  played = Performance { score: piece.score, changes: found.revision.changes }
  left = added_after_changes(piece.acoustics, played, piece.added())
  revised = revise(piece.acoustics, played, left, piece.measure())

  expect revised.total == total(afresh.added())
  expect revised.charted == afresh.measure().map(reading => reading.points)
}
