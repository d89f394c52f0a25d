import random
import ./candidates { Kind }
import ./pieces { Piece }
import ./plain

fn check_against_plain(piece: Piece) {
  measured = piece.measure()
  tones = plain.tones(piece.instrument, piece.score.notes)
  total = plain.total(piece.instrument, piece.score.notes)

  summary = survey(piece.acoustics, piece.score, piece.focus, piece.added(), 1, 0)
  expect plain.agree(summary.total, total, total)
  expect plain.agree(measured.sum(reading => reading.points) + summary.ring_out, total, total)
  expect measured.size == piece.score.bars.size
  for i, bar in piece.score.bars {
    (from, until) = (F64(bar.start), F64(bar.end))
    expected = plain.sum_pairs(tones, (a, b) => plain.pair_during(a, b, from, until))
    expect plain.agree(measured[i].points, expected, total)

    // The long pieces below rely on `plain.heard`, so it's checked here too.
    heard = plain.heard(tones, from, until)
    merged = plain.sum_pairs(heard, (a, b) => plain.pair_during(a, b, from, until))
    expect plain.agree(merged, expected, total)
  }
}

test "each bar's roughness is the plain sum over all pairs" (seed: u64) {
  check_against_plain(pieces.generate(seed, bar_count: 10, notes_per_bar: 5))
}

test "each bar's roughness is the plain sum, on bells of many overtones" (seed: u64) {
  check_against_plain(pieces.generate_wide(seed, bar_count: 5))
}

test "each bar's roughness is the plain sum, on extreme bells" (seed: u64) {
  check_against_plain(pieces.generate_extreme(seed, bar_count: 6))
}

// Holds each bar to the roughness that's ringing in it, however rough the rest of the piece may be.
fn check_long(piece: Piece) {
  (measured, tones) = (piece.measure(), plain.tones(piece.instrument, piece.score.notes))
  var total = 0.0
  for i, bar in piece.score.bars {
    (from, until) = (F64(bar.start), F64(bar.end))
    heard = plain.heard(tones, from, until)
    expected = plain.sum_pairs(heard, (a, b) => plain.pair_during(a, b, from, until))
    pending = plain.sum_pairs(heard, (a, b) => plain.pair_during(a, b, until, F64.infinity()))
    expect plain.agree(measured[i].points, expected, 1.0 + expected + pending)
    expect plain.agree(measured[i].pending_at_end, pending, 1.0 + pending)
    total += expected + if i == measured.size - 1 { pending } else { 0.0 }
  }

  expect plain.agree(
    survey(piece.acoustics, piece.score, piece.focus, piece.added(), 1, 0).total,
    total,
    total,
  )
}

test "each bar's roughness is the plain sum, in a piece of several segments and batches" (
  seed: u64,
) {
  check_long(pieces.one_of(seed, [:wide(bars: 140), :extreme(bars: 140)]))
}

test "each bar's roughness is the plain sum when strikes pile up, and a bell comes in as they fade" {
  var text = "reach h C4 D4 stretch 2 travel 9\nbar 1 beats 1 tempo 1000\n"
  for bar in 2..=200 {
    text.add("bar {bar}\n")
    for tenth in 0..10 { text.add("1.{tenth} C4 ff h\n") }
  }

  for bar in 201..=270 { text.add("bar {bar} beats 2 tempo 1\n2 D4 ff h\n") }
  check_long(pieces.of("C4 262 200 1000\nD4 294 {each(200, 100, 0, -200)} {each(1, 1000)}", text))
}

test "bells ring on from one batch of bars to the next" {
  var text = "reach hand C4 D4 stretch 2 travel 9\nbar 1 beats 1 tempo 600\n1 C4 f hand\n"
  for bar in 2..=barlines.most + 75 {
    text.add("bar {bar}\n")
    if bar % 64 == 0 { text.add("1.5 D4 p hand\n") }
  }

  check_against_plain(pieces.of("C4 262 0 90\nC4 310 -3 40\nD4 294 0 70", text))
}

test "bars that sound alike get exactly the same figure, in whichever segment and batch they come" {
  var text = "reach hand C3 D6 stretch 38 travel 9\n"
  for bar in 1..=300 {
    text.add("bar {bar} beats 3 tempo 70\n1 C3 f hand\n2 D3 p hand\n2.5 C5 mf hand\n")
  }

  piece = pieces.of(pieces.wide_bells(each(u64(1), 2, 3), [48, 50, 72]), text)
  by_bar = piece.measure().map(reading => reading.points)
  expect by_bar[50] > 1.0 and by_bar[50..].all(points => points == by_bar[50])
}

// The plain version integrates by a formula too, so this checks both by sampling.
test "a bar's roughness is the area under the roughness at each instant" {
  piece = pieces.of(
    "C4 262 0 9\nC4 310 -3 4\nD4 294 -2 7",
    "reach hand C4 D4 stretch 2 travel 9\nbar 1 beats 2 tempo 60\n1 C4 f hand\nbar 2\n1.5 D4 p hand",
  )
  tones = plain.tones(piece.instrument, piece.score.notes)
  var area = 0.0
  for step in 2000..4000 {
    area += plain.sum_pairs(tones, (a, b) => plain.pair_at(a, b, (F64(step) + 0.5) * 1e3)) / 1e3
  }

  expect area > 1.0 and piece.measure()[1].points.is_near(area, 1e-4)
}

test "the roughest bars come first, the earlier of two equals wins, and silent bars are left out" {
  var readings =
    List.filled_by(5, bar => Reading { bar, points: [2.0, 0.001, 7.0, 2.0, 3.0][bar] }).reversed()
  keep_roughest(edit readings, 9)
  expect readings.map(reading => reading.bar) == [2, 4, 0, 3]
  keep_roughest(edit readings, 2)
  expect readings.map(reading => reading.bar) == [2, 4]
}

test "no bar passes its ceiling, and a few bars come out as they do among all" (seed: u64) {
  piece = pieces.one_of(seed, [:ordinary(bars: 400, notes_per_bar: 3), :wide(bars: 150)])

  (few, among_all) = roughest_both_ways(piece, 1 + Size(seed % 9))
  expect few == among_all
}

// A batch of all the bars remembers strikes for longer, and out here that can show in the last bit.
test "the roughest few bars come out as they do among all, on extreme bells" (seed: u64) {
  (few, among_all) =
    roughest_both_ways(pieces.generate_extreme(seed, bar_count: 150), 1 + Size(seed % 9))
  expect few.size == among_all.size
  for i, reading in among_all {
    (other, scale) = (few[i], reading.points + reading.pending_at_end)
    expect other.bar == reading.bar and plain.agree(other.points, reading.points, scale)
    expect plain.agree(other.pending_at_end, reading.pending_at_end, scale)
    expect other.clashes.map(clash => (clash.lower, clash.upper))
      == reading.clashes.map(clash => (clash.lower, clash.upper))
    for rank, clash in reading.clashes {
      expect plain.agree(other.clashes[rank].points, clash.points, scale)
    }
  }
}

test "the roughest few bars come out as they do among all, when many are nearly as rough" (
  seed: u64,
) {
  var rng = random.new(seed), text = "reach hand C3 D6 stretch 38 travel 9\n"
  for bar in 1..=100 {
    text.add("bar {bar} beats 2 tempo 70.{rng.below(1000).zero_pad(3)}\n1 C3 f hand\n2 D3 f hand\n")
    text.add("2.{rng.below(9)} C5 pp hand\n")
  }

  piece = pieces.of(pieces.wide_bells(seed, [48, 50, 72]), text)
  (few, among_all) = roughest_both_ways(piece, 1 + Size(seed % 9))
  expect few == among_all
}

fn roughest_both_ways(piece: Piece, count: Size) -> (List<Reading>, List<Reading>) {
  var all = piece.measure(3)
  added = piece.added()
  for bar, ceiling in ceilings(piece.acoustics, piece.score, added) {
    expect all[bar].points <= ceiling + 1e-11
  }

  keep_roughest(edit all, count)
  (survey(piece.acoustics, piece.score, piece.focus, added, count, 3).roughest, all)
}

test "a quick reading is within its tolerance" (seed: u64) {
  piece = pieces.one_of(seed, [:wide(bars: 20), :extreme(bars: 20)])

  (exact, tolerance) = (piece.measure(), each(0.001, 1.0, 300.0))
  bars = exact.map(reading => reading.bar)
  quick = measure(
    piece.acoustics,
    performance.as_written(piece.score),
    piece.added(),
    bars,
    Options { tolerance },
  )
  for bar, reading in quick { expect reading.points.is_near(exact[bar].points, tolerance) }
}

// Takes up to `limit` suggestions. Returns the revised figures, and the piece as if it had been
// written that way.
fn revise_both_ways(piece: Piece, limit: Size, charted: [Reading]) -> (Revised, Piece) {
  found = piece.advise(Kind.all, limit)
  played = found.performance()
  left = added_after_changes(piece.acoustics, played, piece.added())
  score =
    Score(piece.score.bars, plain.revise(piece.score.notes, pieces.changes_of(found.suggestions)))
  (
    revise(piece.acoustics, played, piece.focus, left, charted),
    Piece { ..piece, score, focus: focus.whole_piece(score) },
  )
}

test "the revised figures are those of the revised notes" (seed: u64, limit: u8) {
  piece = pieces.generate(seed, bar_count: 200, notes_per_bar: 3)
  (revised, afresh) = revise_both_ways(piece, limit % 8, piece.measure())
  expect revised.total == total(afresh.added())
  expect revised.charted == afresh.measure().map(reading => reading.points)
}

test "a passage's figures are those of its own bars, as written and as revised" (seed: u64) {
  whole = pieces.generate(seed, bar_count: 200, notes_per_bar: 3)
  bars = whole.any_passage(seed)
  piece = whole.aimed_at(bars)
  measured = survey(piece.acoustics, piece.score, piece.focus, piece.added(), 4, 3)
  var expected = piece.measure(3)[bars.start..bars.end].list()
  before = expected.sum(reading => reading.points)
  keep_roughest(edit expected, 4)
  expect plain.agree(measured.total, before, 1.0 + before)
  expect measured.roughest.map(each => each.bar) == expected.map(each => each.bar)

  (revised, afresh) = revise_both_ways(piece, 9, measured.roughest)
  after = afresh.measure().map(reading => reading.points)
  expect plain.agree(revised.total, after[bars.start..bars.end].sum(), 1.0 + before)
  for i, reading in expected {
    expect plain.agree(revised.charted[i], after[reading.bar], 1.0 + before)
  }
}
