// Settles the calls that are too close for the fast sums.
//
// A suggestion's spare saving is used up by ever smaller overlaps, until in a long piece a few have
// only a rounding error left. Whether the next change fits beside one of those then depends on how
// the sums are rounded. So that tuning the fast sums can't alter what's suggested, such calls are
// made here, by plain sums that leave nothing out and take the overtones in the file's order.
//
// Rearranging any of this arithmetic changes which suggestions some scores get.
import math
import parallel
import cpu/simd512
import ./acoustics { memory_of, strength }
import ./instrument { Instrument }
import ./pitch { Pitch }
import ./score { Microseconds, Note, Score, Span }
import ./spectrum { Points }
import ./voicing { Change }

// One bell's overtones. Their rates are per second, for e^(-rate × t).
type Tones {
  hertz: List<F64> = [],
  amplitudes: List<F64> = [],
  rates: List<F64> = [],
  // Earlier strikes don't show even in the last bit of a level.
  memory: Microseconds = 0,
}

pub type Referee {
  order: List<Pitch>,  // the bells, as they come in the file
  bells: List<Tones>,  // indexed by pitch
  // Strikes that are further apart than this don't show even in the last bit of a sum.
  memory: Microseconds,
  // For (struck, ringing): what a mezzo-forte strike of the first bell makes with each of the
  // second's overtones. They're worked out as they're needed.
  rows: Map<(Pitch, Pitch), List<Points>> = Map(),
}

pub fn Referee.new(instrument: Instrument, horizon: Microseconds) -> Referee {
  var bells = List.filled(pitch.count, Tones {})
  loudest = instrument.loudest()
  for key, bell in instrument.bells {
    bells[key] = Tones {
      hertz: bell.overtones.map(overtone => overtone.hertz),
      amplitudes: bell.overtones.map(overtone => 10.0.pow((overtone.decibels - loudest) / 20.0)),
      rates: bell.overtones.map(overtone => 1000.0.ln() / overtone.decay_seconds),
      memory: memory_of(bell.horizon()),
    }
  }

  Referee { order: instrument.bells.keys(), bells, memory: memory_of(horizon) }
}

// The notes that can show in what a change to the one at `index` saves, itself included.
pub fn Referee.heard_with(self, score: Score, index: Size) -> Span {
  onset = score.notes[index].onset
  Span {
    start: score.first_note_from(onset - @memory),
    end: score.first_note_from(onset + @memory + 1),
  }
}

// Whether two notes and all that's heard with them are the same, so that a change saves the same.
pub fn Referee.hears_alike(self, score: Score, a: Size, b: Size) -> Bool {
  (around_a, around_b) = (@heard_with(score, a), @heard_with(score, b))
  (step, delay) = (b - a, score.notes[b].onset - score.notes[a].onset)
  if (around_b.start - around_a.start, around_b.end - around_a.end) != (step, step) { return false }
  for i in around_a.start..around_a.end {
    (note, other) = (score.notes[i], score.notes[i + step])
    if (note.onset + delay, note.pitch, note.dynamic) != (other.onset, other.pitch, other.dynamic) {
      return false
    }
  }

  true
}

// What `change` to the note at `index` saves if it's the only one.
pub fn Referee.saving(edit self, score: Score, index: Size, change: Change) -> Points {
  note = score.notes[index]
  heard = @heard_with(score, index)
  (earlier, later) = (score.notes[heard.start..index], score.notes[index + 1..heard.end])
  var is_struck = [false; pitch.count]
  for other in score.notes[heard.start..heard.end] { is_struck[other.pitch] = true }

  struck = @order.filter(bell => is_struck[bell])
  levels = @levels_after(earlier, note.onset)
  before = @cost(note, struck, levels, later)
  changed = voicing.apply(note, change) else return before
  before - @cost(changed, struck, levels, later)
}

// What each bell's overtones are ringing at, by pitch.
fn Referee.levels_after(self, notes: [Note], now: Microseconds) -> List<List<F64>> {
  var gaps = Gaps {}
  for i, note in notes { gaps.add((notes.get(i + 1)?.onset else now) - note.onset) }
  parallel.filled_by(pitch.count, key => {
    recent = notes.partition_point(note => now - note.onset > @bells[key].memory)
    first =
      recent + (notes[recent..].find_where(note => note.pitch == key) else notes.size - recent)
    ring(@bells[key].rates, key, notes[first..], gaps.steps[first..], gaps.distinct)
  })
}

// All the roughness that `note` brings, in the place of the one that `levels` and `later` surround.
fn Referee.cost(
  edit self,
  note: Note,
  struck: [Pitch],
  levels: [List<F64>],
  later: [Note],
) -> Points {
  @prepare(note.pitch, struck)
  @prepare(note.pitch, [note.pitch])
  var weights = List<Points>(), ringing = List<F64>()
  var met: List<[Points]> = List.filled(pitch.count, [])
  for bell in @order {
    ringing.extend(levels[bell])
    if struck.has(bell) {
      weights.extend(@row(note.pitch, bell))
      met[bell] = @row(bell, note.pitch)
    } else {
      weights.grow_to(ringing.size, 0.0)
    }
  }

  weights.grow_to(weights.size.round_up(4), 0.0)
  ringing.grow_to(weights.size, 0.0)
  var gaps = Gaps {}
  for i, other in later {
    gaps.add(other.onset - (later.get(i - 1)?.onset else note.onset))
  }

  ahead = look_ahead(@bells[note.pitch].rates, met, later, gaps)
  clash = math.dot(weights, ringing) + math.sum(ahead)
  own = math.sum(@row(note.pitch, note.pitch)) / 2.0
  strength(note.dynamic) * (clash + strength(note.dynamic) * own)
}

// How much less the changes to two notes save together than apart.
pub fn Referee.overlap(edit self, a: (Note, Change), b: (Note, Change)) -> Points {
  ((first, first_change), (second, second_change)) = if a.0.onset <= b.0.onset {
    (a, b)
  } else {
    (b, a)
  }

  second_instead = voicing.apply(second, second_change)
  before = @relief(first, second, second_instead)
  first_instead = voicing.apply(first, first_change) else return before
  before - @relief(first_instead, second, second_instead)
}

// What playing `instead` for `later` takes off the roughness that `note` makes with it.
fn Referee.relief(edit self, note: Note, later: Note, instead: Note?) -> Points {
  other = instead else later
  @prepare(note.pitch, [later.pitch, other.pitch])
  kept = if instead is none { 0.0 } else { strength(other.dynamic) }
  (written, changed) = (@row(later.pitch, note.pitch), @row(other.pitch, note.pitch))
  var sum = 0.0
  for i, factor in fades(@bells[note.pitch].rates, [later.onset - note.onset]) {
    sum += (strength(later.dynamic) * written[i] - kept * changed[i]) * factor
  }

  strength(note.dynamic) * sum
}

fn Referee.row(self, struck: Pitch, ringing: Pitch) -> [Points] {
  @rows.get((struck, ringing)) else panic("the two bells were prepared")
}

// Works out the rows between `bell` and each of `others`, both ways.
fn Referee.prepare(edit self, bell: Pitch, others: [Pitch]) {
  missing = others.filter(other => not @rows.has((bell, other)))
  if missing.is_empty() { return }
  for i, (row, mirror) in parallel.map(missing, other => compare(@bells[bell], @bells[other])) {
    @rows[(bell, missing[i])] = row
    @rows[(missing[i], bell)] = mirror
  }
}

// Adds up the weights between two bells, for each overtone of `b`, and for each of `a`.
simd fn compare(a: Tones, b: Tones) -> (List<Points>, List<Points>) {
  simd512.enable()
  count = b.hertz.size
  (hertz, amplitudes, rates) = (b.hertz[..], b.amplitudes[..count], b.rates[..count])
  var row = List.filled(count, 0.0), weights = List.filled(count, 0.0), mirror = List<Points>()
  for i, own_hertz in a.hertz {
    (amplitude, rate) = (a.amplitudes[i], a.rates[i])
    for j in 0..count {
      lower = if own_hertz < hertz[j] { own_hertz } else { hertz[j] }
      distance = (own_hertz - hertz[j]).abs() * 0.24 / (0.0207 * lower + 18.96)
      beating = falloff(3.51 * distance) - falloff(5.75 * distance)
      weights[j] = 556.0 * (beating * (amplitude * amplitudes[j])) / (rate + rates[j])
      row[j] += weights[j]
    }

    var sum = 0.0
    for weight in weights { sum += weight }
    mirror.push(sum)
  }

  (row, mirror)
}

// The times between strikes. Music repeats a few, so each step is an index into `distinct`.
type Gaps {
  distinct: List<Microseconds> = [0],
  steps: List<Size> = [],
  indexes: Map<Microseconds, Size> = Map(),
}

fn Gaps.add(edit self, gap: Microseconds) {
  index: Size = if gap == 0 { 0 } else { @indexes.get_or_insert(gap, @distinct.size) }
  if index == @distinct.size { @distinct.push(gap) }
  @steps.push(index)
}

// The levels of bell `key` after some notes, each of which is followed by its step.
simd fn ring(
  rates: [F64],
  key: Int,
  notes: [Note],
  steps: [Size],
  gaps: [Microseconds],
) -> List<F64> {
  simd512.enable()
  var levels = List.filled(rates.size, 0.0)
  if notes.is_empty() { return levels }

  factors = fades(rates, gaps)
  for i, note in notes {
    if note.pitch == key {
      for edit level in levels { level += strength(note.dynamic) }
    }

    if steps[i] > 0 { fade(edit levels, factors.chunk(steps[i], rates.size)) }
  }

  levels
}

// What each of a bell's overtones would make with all of the `later` notes, if it were at level 1
// now. `met` has its rows with their bells, and each of them comes after its step.
simd fn look_ahead(rates: [F64], met: [[Points]], later: [Note], gaps: Gaps) -> List<Points> {
  var ahead = List.filled(rates.size, 0.0)
  factors = fades(rates, gaps.distinct)
  for i, note in reverse later {
    (row, scale) = (met[note.pitch][..ahead.size], strength(note.dynamic))
    for j in 0..ahead.size { ahead[j] = row[j].mul_add(scale, ahead[j]) }
    if gaps.steps[i] > 0 { fade(edit ahead, factors.chunk(gaps.steps[i], rates.size)) }
  }

  ahead
}

// For each gap in turn, the part of each amplitude that's left after it.
simd fn fades(rates: [F64], gaps: [Microseconds]) -> List<F64> {
  simd512.enable()
  var factors = List.filled(gaps.size * rates.size, 0.0)
  for step, gap in gaps {
    seconds = F64(gap) / F64(score.second)
    edit row = factors[step * rates.size..][..rates.size]
    for i in 0..rates.size { row[i] = falloff(rates[i] * seconds) }
  }

  factors
}

// Less than e^-115, or about 1e-50, counts as 0. That keeps products out of the subnormal range.
const largest_exponent = 115.0
const silence = 1e-50

// e^-x
inline fn falloff(x: F64) -> F64 {
  is_silent = x > largest_exponent
  factor = (if is_silent { 0.0 } else { -x }).exp()
  if is_silent { 0.0 } else { factor }
}

inline fn fade(edit row: [F64], factors: [F64]) {
  require row.size == factors.size

  for i in 0..row.size {
    faded = row[i] * factors[i]
    row[i] = if faded < silence { 0.0 } else { faded }
  }
}
