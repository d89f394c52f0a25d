import ./complaints

test "a bell's lines needn't be together, and an overtone may have a name" {
  text =
    "# Measured in May\r\nBb3 116.5 -6 30 hum\r\nC4 262 0 9\r\n\r\nA#3 932 -9.5 2 double octave"
  bells = parse(text).bells

  expect bells.keys() == [58, 60]
  expect bells.get(58) == Bell {
    overtones: [
      Overtone { hertz: 116.5, decibels: -6.0, decay_seconds: 30.0, name: "hum" },
      Overtone { hertz: 932.0, decibels: -9.5, decay_seconds: 2.0, name: "double octave" },
    ],
  }
}

fn mistake_in_bells(text: Str) -> Text { complaints.about(() => parse(text)) }

test mistake_in_bells {
  "# nothing"      => "0: there are no bells"
  "\nC4 262 0"     => "2: expected a note, a frequency, a level and a decay time"
  "X4 262 0 9"     => `1: expected a note from C0 to G9, such as F#4 or Bb3, but found "X4"`
  "C4 0 0 9"       => `1: expected a frequency in Hz from 1 to 100000, but found "0"`
  "C4 262 nan 9"   => `1: expected a level in dB from -200 to 200, but found "nan"`
  "C4 262 201 9"   => `1: expected a level in dB from -200 to 200, but found "201"`
  "C4 262 0 0"     => `1: expected a decay time in seconds from 0.001 to 1000, but found "0"`
  "C4 1 -200 1000" => "none"
}
