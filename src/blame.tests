import sim
import ./pieces { Piece }
import ./plain { Tone }

test "a bell that's still ringing from an earlier bar is named" {
  piece = pieces.of(
    "C4 131 0 30\nC4 262 0 30\nD4 280 0 30\nD4 900 0 30\nC6 4000 0 30",
    "reach hand C4 C6 stretch 0 travel 9\nbar 1 beats 2 tempo 60\n1 C4 f hand\nbar 2\nbar 3\n"
      + "1 C6 f hand\n2 D4 f hand",
  )
  [clash] = clashes_by_bar(piece, 1)[2][..] else panic("there's a clash")

  expect describe(piece, clash.lower) == ("C4", 1, 1)
  expect describe(piece, clash.upper) == ("D4", 3, 0)
}

test "naming a clash doesn't keep a weight for each pair of overtones" {
  count = 1000
  var bells = ""
  for i in 0..count { bells.add("C4 {200 + i} 0 9\nD4 {200 + i}.5 0 9\n") }
  piece = pieces.of(
    bells,
    "reach hand C4 D4 stretch 2 travel 9\nbar 1 beats 2 tempo 60\n1 C4 f hand\n1 D4 f hand",
  )

  used = sim.bytes_allocated(() => { expect clashes_by_bar(piece, 3)[0].size == 3 })
  expect used < count * count
}

fn clashes_by_bar(piece: Piece, count: Size) -> List<List<Clash>> {
  piece.measure(count).map(reading => reading.clashes)
}

fn describe(piece: Piece, culprit: Culprit) -> (Text, Int, Int) {
  note = piece.score.notes[culprit.note]
  (note.name(), piece.score.bar_of(note).number, culprit.overtone)
}

fn is_between(a: Tone, b: Tone, first: Int, second: Int) -> Bool {
  (a.bell, b.bell) == (first, second) or (b.bell, a.bell) == (first, second)
}

// Generated overtones are named by their positions.
fn position(tone: Tone) -> Int {
  tone.name?.cut(' ').1?.to_int() else panic("a generated overtone has a name")
}

test "the clashes are the plain sum's, worst first, with none left out" (seed: u64) {
  check_against_plain(pieces.generate(seed, bar_count: 5, notes_per_bar: 5))
}

test "the clashes are the plain sum's, on bells of many overtones" (seed: u64) {
  check_against_plain(pieces.generate_wide(seed, bar_count: 2))
}

test "the clashes are the plain sum's, on extreme bells" (seed: u64) {
  check_against_plain(pieces.generate_extreme(seed, bar_count: 3))
}

test "asking for fewer clashes gives the worst of them" (seed: u64) {
  piece = pieces.one_of(seed, [:wide(bars: 12), :extreme(bars: 12)])

  count = each(1, 3)
  expect clashes_by_bar(piece, count)
    == clashes_by_bar(piece, 1000).map(all => all.first_items(count).list())
}

fn check_against_plain(piece: Piece) {
  notes = piece.score.notes[..]
  tones = plain.tones(piece.instrument, piece.score.notes)
  total = plain.total(piece.instrument, piece.score.notes)
  for index, clashes in clashes_by_bar(piece, 1000) {
    (from, until) = (F64(piece.score.bars[index].start), F64(piece.score.bars[index].end))
    expect clashes.map(clash => -clash.points).is_sorted()
    for lower, _ in piece.instrument.bells {
      for upper, _ in piece.instrument.bells {
        if upper < lower { continue }
        both = tones.filter(tone => tone.bell == lower or tone.bell == upper)
        expected = plain.sum_pairs(both, (a, b) => {
          if is_between(a, b, lower, upper) { plain.pair_during(a, b, from, until) } else { 0.0 }
        })

        named = clashes.filter(
          c => (notes[c.lower.note].pitch, notes[c.upper.note].pitch) == (lower, upper)
        )
        expect named.size == Int(expected >= 0.01)
        [clash] = named else continue
        expect plain.agree(clash.points, expected, total)

        var by_overtones = Map<(Int, Int), F64>()
        for i, a in both {
          for b in both[..i] {
            if not is_between(a, b, lower, upper) { continue }
            (first, second) = (
              min((a.bell, position(a)), (b.bell, position(b))),
              max((a.bell, position(a)), (b.bell, position(b))),
            )
            by_overtones.get_or_insert((first.1, second.1), 0.0) += plain.pair_during(
              a, b, from, until,
            )
          }
        }

        worst = by_overtones.get((clash.lower.overtone, clash.upper.overtone))
          else panic("the bells have those overtones")
        expect by_overtones.all((_, points) => points <= worst)
      }
    }
  }
}
