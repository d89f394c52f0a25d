import ./pieces
import ./plain

// With this decay time, a pair's whole ring-out equals one second at full strength.
const decay = 13.815510558

fn pair_roughness(low: F64, high: F64, decibels: F64) -> Points {
  text = "A4 {low} 70 {decay}\nA4 {high} {70.0 + decibels} {decay}"
  Acoustics(instrument.parse(text)).own_roughness(69)
}

test "beating is absent at a unison, worst near a semitone and gone by the octave" {
  expect pair_roughness(440.0, 440.0, 0.0) == 0.0
  expect pair_roughness(440.0, 465.8, 0.0).is_near(100.0, 0.1)
  expect pair_roughness(440.0, 455.0, 0.0) < 91.0 and pair_roughness(440.0, 480.0, 0.0) < 91.0
  expect pair_roughness(440.0, 880.0, 0.0) < 0.01
}

test "a major third is muddier in the bass" {
  expect pair_roughness(110.0, 137.5, 0.0) > 5.0 * pair_roughness(880.0, 1100.0, 0.0)
}

test "an overtone that's 20 dB quieter makes a tenth of the roughness" {
  expect pair_roughness(440.0, 465.8, -20.0).is_near(10.0, 0.01)
}

// A whole piece would hide this in their own rounding, so each overtone is looked at by itself.
test "what's left out of a row, or comes after a life, is less than rounding loses" (seed: u64) {
  keys = [48, 50, 72]
  check_left_out(pieces.wide_or_extreme_bells(seed, keys))
}

test "what's left out is less than rounding loses, even for the loudest, longest and roughest bells" {
  var bells = ""
  for name in ["C3", "D3", "C5"] {
    for i in 0..8 { bells.add("{name} {400 + 9 * i} 200 1000\n") }
  }

  check_left_out(bells)
}

fn check_left_out(bells: Str) {
  piece = pieces.of(
    bells,
    "reach h C3 C5 stretch 24 travel 1\nbar 1 beats 1 tempo 60\n1 C3 mf h\n1 D3 mf h\n1 C5 mf h",
  )
  (instrument, acoustics) = (piece.instrument, piece.acoustics)
  for first in piece.score.notes {
    (tones, span) = (plain.tones(instrument, [first]), acoustics.span(first.pitch))
    for second in piece.score.notes {
      // A piece that has both bells has at least the roughness of their own.
      own = plain.total(instrument, [first]) + plain.total(instrument, [second])
      lost = min(1e-12, 1e-13 * own) + 1e-44
      at_once = plain.tones(instrument, [second])
      for p in span.start..span.end {
        later = plain.tones(instrument, [score.Note { ..second, onset: acoustics.lives[p] + 1 }])
        heard = Set.of(acoustics.groups()[p].positions).keys().map(at => tones[at])
        expected = plain.between(heard, at_once)
        counted = packs.total(acoustics.bell_row(second.pitch)[p])
        expect expected - counted <= lost + 1e-11 * expected
        expect plain.between(heard, later) <= lost
      }
    }
  }
}
