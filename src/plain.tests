// The plain version of the roughness sum, which the tests compare the fast one with. It lists every
// overtone of every strike and visits every pair. It must call nothing of the code that it checks.
//
// Times are in microseconds. In seconds they'd be rounded, which shows in an overtone that dies in
// a millisecond, hours into a piece.
import ./instrument { Instrument }
import ./score { Note }
import ./voicing { Change }

pub data Tone {
  bell: Int,
  name: Text?,
  struck: F64,
  hertz: F64,
  amplitude: F64,
  decay_seconds: F64,
}

pub fn tones(instrument: Instrument, notes: [Note]) -> List<Tone> {
  var loudest = -1000.0, found = List<Tone>()
  for _, bell in instrument.bells {
    for overtone in bell.overtones { loudest = max(loudest, overtone.decibels) }
  }

  for note in notes {
    bell = instrument.bells.get(note.pitch) else panic("the instrument has no {note.pitch}")
    steps = ["pp", "p", "mp", "mf", "f", "ff"].find(note.dynamic.name) else panic("no such dynamic")
    for overtone in bell.overtones {
      found.push(Tone {
        bell: note.pitch,
        name: overtone.name,
        struck: F64(note.onset),
        hertz: overtone.hertz,
        amplitude: 10.0.pow((overtone.decibels - loudest + 4.0 * F64(steps - 3)) / 20.0),
        decay_seconds: overtone.decay_seconds,
      })
    }
  }

  found
}

fn Tone.amplitude_at(self, time: F64) -> F64 {
  if time < @struck {
    0.0
  } else {
    @amplitude * 0.001.pow((time - @struck) / 1e6 / @decay_seconds)
  }
}

// In points a second.
pub fn pair_at(a: Tone, b: Tone, time: F64) -> F64 {
  x = 0.24 / (0.0207 * min(a.hertz, b.hertz) + 18.96) * (a.hertz - b.hertz).abs()
  556.0 * a.amplitude_at(time) * b.amplitude_at(time) * ((-3.51 * x).exp() - (-5.75 * x).exp())
}

// The integral of `pair_at`.
pub fn pair_during(a: Tone, b: Tone, from: F64, until: F64) -> F64 {
  start = max(from, max(a.struck, b.struck))
  if start >= until { return 0.0 }
  rate = 1000.0.ln() * (1.0 / a.decay_seconds + 1.0 / b.decay_seconds)
  (pair_at(a, b, start) - pair_at(a, b, until)) / rate
}

pub fn sum_pairs(all: [Tone], f: fn(Tone, Tone) -> F64) -> F64 {
  var sum = 0.0
  for i, a in all {
    for b in all[..i] { sum += f(a, b) }
  }

  sum
}

pub fn total(instrument: Instrument, notes: [Note]) -> F64 { among(tones(instrument, notes)) }

// All the roughness that's heard between two times.
pub fn during(instrument: Instrument, notes: [Note], from: F64, until: F64) -> F64 {
  sum_pairs(tones(instrument, notes), (a, b) => pair_during(a, b, from, until))
}

// Whether two results differ by no more than rounding in a piece whose total is `whole`.
pub fn agree(a: F64, b: F64, whole: F64) -> Bool { (a - b).abs() <= 1e-11 * whole + 1e-40 }

// The notes after some changes, each of which comes with its note's index.
pub fn revise(notes: [Note], changes: [(Int, Change)]) -> List<Note> {
  var revised = List<Note>()
  for i, note in notes {
    match changes.first_where(change => change.0 == i) {
      none => revised.push(note)
      some((_, :soften(dynamic))) => revised.push(Note { ..note, dynamic })
      some((_, :shift(pitch))) => revised.push(Note { ..note, pitch })
      some((_, :omit)) => {}
    }
  }

  revised
}

// What two strikes make together, from their tones.
pub fn between(first: [Tone], second: [Tone], until: F64 = F64.infinity()) -> F64 {
  first.sum(a => second.sum(b => pair_during(a, b, 0.0, until)))
}

fn among(all: [Tone], until: F64 = F64.infinity()) -> F64 {
  sum_pairs(all, (a, b) => pair_during(a, b, 0.0, until))
}

// What a change saves if it's the only one, and if the others that are taken are the worst for it.
pub data Savings { alone: F64, at_worst: F64 }

// A change only affects the pairs that its note is in, and each of those has one other note. So its
// worst selection is found a note at a time, and that covers every selection however many there
// are. What's heard after `until` isn't counted.
pub fn savings(
  instrument: Instrument,
  notes: [Note],
  changes: [(Int, Change)],
  until: F64 = F64.infinity(),
) -> List<Savings> {
  written = notes.map(note => tones(instrument, [note]))
  var changed: List<List<Tone>?> = List.filled(notes.size, none)
  for (i, change) in changes { changed[i] = tones_after(instrument, notes[i], change) }

  changes.map(((i, _)) => {
    (before, after) = (written[i], changed[i] else panic("it has a change"))
    own = among(before, until) - among(after, until)
    var alone = own, at_worst = own
    for j, other in written {
      if j == i { continue }
      relief = between(before, other, until) - between(after, other, until)
      alone += relief
      at_worst += match changed[j] {
        none => relief
        some(instead) =>
          min(relief, between(before, instead, until) - between(after, instead, until))
      }
    }

    Savings { alone, at_worst }
  })
}

// How much less the changes to two notes save together than apart.
pub fn overlap(
  instrument: Instrument,
  a: (Note, Change),
  b: (Note, Change),
  until: F64 = F64.infinity(),
) -> F64 {
  (a_written, a_changed) = (tones(instrument, [a.0]), tones_after(instrument, a.0, a.1))
  (b_written, b_changed) = (tones(instrument, [b.0]), tones_after(instrument, b.0, b.1))
  (between(a_written, b_written, until) - between(a_changed, b_written, until))
    - (between(a_written, b_changed, until) - between(a_changed, b_changed, until))
}

fn tones_after(instrument: Instrument, note: Note, change: Change) -> List<Tone> {
  tones(instrument, revise([note], [(0, change)]))
}

// The tones that are heard between two times, in a piece that may be long. The earlier strikes of
// an overtone are in unison, and so they count as one tone with the sum of their amplitudes.
pub fn heard(all: [Tone], from: F64, until: F64) -> List<Tone> {
  var ringing = Map<(Int, Text?, u64, u64), Tone>(), struck = List<Tone>()
  for tone in all {
    if tone.struck < from {
      key = (tone.bell, tone.name, tone.hertz.bits(), tone.decay_seconds.bits())
      edit sum = ringing.get_or_insert(key, Tone { ..tone, struck: from, amplitude: 0.0 })
      sum.amplitude += tone.amplitude_at(from)
    } else if tone.struck < until {
      struck.push(tone)
    }
  }

  ringing.values() + struck
}
