// With this decay time, a pair's whole ring-out equals one second at full strength.
const decay = 13.815510558

fn pair_roughness(low: F64, high: F64, decibels: F64) -> Points {
  text = "A4 {low} 70 {decay}\nA4 {high} {70.0 + decibels} {decay}"
  Acoustics(instrument.parse(text)).own_roughness(69)
}

test "beating is absent at a unison, worst near a semitone and gone by the octave" {
  expect pair_roughness(440.0, 440.0, 0.0) == 0.0
  expect pair_roughness(440.0, 465.8, 0.0).is_near(100.0, 0.1)
  expect pair_roughness(440.0, 455.0, 0.0) < 91.0 and pair_roughness(440.0, 480.0, 0.0) < 91.0
  expect pair_roughness(440.0, 880.0, 0.0) < 0.01
}

test "a major third is muddier in the bass" {
  expect pair_roughness(110.0, 137.5, 0.0) > 5.0 * pair_roughness(880.0, 1100.0, 0.0)
}

test "an overtone that's 20 dB quieter makes a tenth of the roughness" {
  expect pair_roughness(440.0, 465.8, -20.0).is_near(10.0, 0.01)
}
