// Compares every overtone with every other, once, so that scores can be measured by table.
//
// Two overtones are as rough as `beating` says, times both of their amplitudes. Each amplitude
// dies away as e^(-rate × t), so all the roughness that the pair has yet to make is its present
// roughness over the sum of the two rates. That's the pair's weight. It covers the whole ring-out
// exactly, and so nothing here samples time.
//
// An overtone's level is its amplitude over what one mezzo-forte strike gives it.
import math
import ./instrument { Instrument, Overtone }
import ./kernels
import ./pitch { Pitch }
import ./score { Dynamic, Microseconds }

// Roughness that's added up over time. Two overtones as loud as the instrument's loudest, at their
// roughest spacing, make about 100 points a second.
pub type Points = F64

const points_per_second = 556.0

// The least roughness that the report can show, and so the least that's worth mentioning.
pub const noticeable: Points = 0.01

// Where a bell's overtones are in a row. It's empty if the instrument has no such bell.
pub data Span { start: Size = 0, end: Size = 0 }

pub type Acoustics {
  // The size of a row. Any overtones past the last bell's are silent padding.
  pub readonly width: Size,
  // How fast each overtone dies away, per second.
  pub readonly rates: List<F64>,
  // A row of weights for each overtone.
  pub readonly weights: List<Points>,
  // Strikes that are further apart than this make no measurable roughness together.
  pub readonly horizon: Microseconds,
  // These two are indexed by pitch. A bell's row is the sum of its overtones' rows.
  spans: List<Span>,
  bell_rows: List<List<Points>>,
}

pub fn Acoustics.new(instrument: Instrument) -> Acoustics {
  var overtones = List<Overtone>(), spans = List.filled(pitch.count, Span {})
  for pitch, bell in instrument.bells {
    spans[pitch] = Span { start: overtones.size, end: overtones.size + bell.overtones.size }
    overtones.extend(bell.overtones)
  }

  loudest = overtones.max_by(overtone => overtone.decibels) else panic("an instrument has a bell")
  width = overtones.size.round_up(kernels.block)
  var hertz = overtones.map(overtone => overtone.hertz)
  var amplitudes = overtones.map(overtone => amplitude(overtone.decibels - loudest.decibels))
  var rates = overtones.map(overtone => 1000.0.ln() / overtone.decay_seconds)
  hertz.grow_to(width, 1.0)
  amplitudes.grow_to(width, 0.0)
  rates.grow_to(width, 1.0)

  var weights = List.filled(width * width, 0.0)
  weights.parallel_chunks(width, (start, edit row) => {
    fill_weights(edit row, start / width, hertz, amplitudes, rates)
  })

  bell_rows = spans.map(span => {
    var sum = List.filled(width, 0.0)
    for i in span.start..span.end {
      kernels.add_scaled(edit sum, weights[i * width..][..width], 1.0)
    }

    sum
  })

  Acoustics { width, rates, weights, horizon: horizon_of(overtones), spans, bell_rows }
}

// In five decay times an overtone falls by 300 dB, which is as much as a float's rounding loses.
fn horizon_of(overtones: [Overtone]) -> Microseconds {
  longest =
    overtones.max_by(overtone => overtone.decay_seconds) else panic("an instrument has a bell")
  (5.0 * longest.decay_seconds * F64(score.second)).to_int() else panic("a decay time is finite")
}

fn amplitude(decibels: F64) -> F64 { 10.0.pow(decibels / 20.0) }

// The level that a strike adds to each of its bell's overtones.
pub fn strength(dynamic: Dynamic) -> F64 { strengths[Int(dynamic)] }

const strengths: List<F64> = Dynamic.all.map(dynamic => amplitude(dynamic.decibels))

// Sethares's fit of the Plomp-Levelt curve. It's 0 for a unison, peaks at about 0.18 a quarter of a
// critical band apart, and then falls away.
inline fn beating(a: F64, b: F64) -> F64 {
  lower = if a < b { a } else { b }
  distance = (a - b).abs() * 0.24 / (0.0207 * lower + 18.96)
  kernels.falloff(3.51 * distance) - kernels.falloff(5.75 * distance)
}

simd fn fill_weights(edit row: [F64], i: Size, hertz: [F64], amplitudes: [F64], rates: [F64]) {
  require hertz.size == row.size, amplitudes.size == row.size, rates.size == row.size, i < row.size

  for j in 0..row.size {
    roughness = beating(hertz[i], hertz[j]) * (amplitudes[i] * amplitudes[j])
    row[j] = points_per_second * roughness / (rates[i] + rates[j])
  }
}

pub fn Acoustics.span(self, bell: Pitch) -> Span { @spans[bell] }

pub fn Acoustics.overtone_row(self, overtone: Int) -> [Points] {
  @weights[overtone * @width..][..@width]
}

// What a mezzo-forte strike of `bell` will make with each overtone that's ringing at level 1.
pub fn Acoustics.bell_row(self, bell: Pitch) -> [Points] { @bell_rows[bell] }

// What a mezzo-forte strike of `bell` makes among its own overtones.
pub fn Acoustics.own_roughness(self, bell: Pitch) -> Points {
  span = @span(bell)
  math.sum(@bell_row(bell)[span.start..span.end]) / 2.0
}

// All the roughness that a strike brings, if a mezzo-forte one would make `clash` with other notes.
pub fn Acoustics.cost(self, bell: Pitch, dynamic: Dynamic, clash: Points) -> Points {
  strength(dynamic) * (clash + strength(dynamic) * @own_roughness(bell))
}
