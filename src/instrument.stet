// The carillon's bells, and the file that gives their measurements.
import ./lines { Line, Mistake }
import ./pitch { Pitch }
import ./score { Microseconds }

pub data Overtone {
  hertz: F64,
  decibels: F64,       // its level just after a mezzo-forte strike
  decay_seconds: F64,  // how long it takes to fall by 60 dB
  name: Text? = none,
}

pub data Bell { overtones: List<Overtone> }

// In five decay times an overtone falls by 300 dB, which is as much as a float's rounding loses.
pub fn Bell.horizon(self) -> Microseconds {
  var longest = 0.0
  for overtone in @overtones { longest = max(longest, overtone.decay_seconds) }
  (5.0 * longest * F64(score.second)).to_int() else panic("a decay time is finite")
}

pub data Instrument { bells: Map<Pitch, Bell> }

// The level of the loudest overtone, in decibels.
pub fn Instrument.loudest(self) -> F64 {
  var loudest = -F64.infinity()
  for _, bell in @bells {
    for overtone in bell.overtones { loudest = max(loudest, overtone.decibels) }
  }

  loudest
}

// These ranges are far wider than any bell's, and keep all later arithmetic finite.
table Measurement | description: Str          | low: F64 | high: F64 {
  frequency       | "a frequency in Hz"       | 1.0      | 100_000.0
  level           | "a level in dB"           | -200.0   | 200.0
  decay           | "a decay time in seconds" | 0.001    | 1000.0
}

fn Measurement.read(self, line: Line, word: Str) -> F64 {
  if word.to_float() is some(number) and @low <= number <= @high { return number }
  fail line.expected("{@description} from {@low} to {@high}", word)
}

pub fn parse(text: Str) -> Instrument {
  var bells = Map<Pitch, Bell>()
  lines.each_line(text, line => {
    [note, frequency, level, decay, ..] =
      line.words else fail line.mistake("expected a note, a frequency, a level and a decay time")

    (pitch, _) = line.pitch(note)
    overtone = Overtone {
      hertz: Measurement.frequency.read(line, frequency),
      decibels: Measurement.level.read(line, level),
      decay_seconds: Measurement.decay.read(line, decay),
      name: if line.words.size > 4 { line.words[4..].join(" ") } else { none },
    }

    bells.get_or_insert(pitch, Bell { overtones: [] }).overtones.push(overtone)
  })

  if bells.is_empty() { fail Mistake { line: none, message: "there are no bells" } }
  Instrument { bells }
}
