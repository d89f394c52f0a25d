// Quick bounds on the overlap of two nearby changes, from a table.
//
// What two strikes make together is a sum of decaying exponentials of the gap between them. So it
// sags below the straight line between any two gaps, by no more than its curvature allows.
import parallel
import ./acoustics { Acoustics }
import ./overlaps { Swap }
import ./packs { Pack }
import ./pitch { Pitch, octave }
import ./score { Microseconds, Note }
import ./spectrum { Points }

// The gaps in the table are the floats that have only their first bits set, less 1, in some unit.
// So they're closest where the curves bend most, and a gap's own bits say where it lies.
const step_bits = 2
const doublings = 7
const knot_count = (doublings << step_bits) + 1
const dropped_bits = 23 - step_bits
const bits_of_one = 0x3f80_0000

// Far more than an F32's rounding comes to.
const rounding = F32(0.000_004)

// For two mezzo-forte strikes: what they make at this gap, and the most that it sags before the
// next.
type Knot { points: F32 = 0.0, sag: F32 = 0.0 }

type BellCount = Int where 0 <= it <= pitch.count

type Curve = [Knot; knot_count]

pub type Estimates {
  // The longest gap that they cover.
  pub readonly radius: Microseconds,
  units_in_a_microsecond: F32,
  // By pitch, where a bell comes among those that the accompaniment has or could be shifted to.
  ranks: [u8; pitch.count],
  bell_count: BellCount,
  // By the earlier bell, and then the later one.
  curves: List<Curve>,
}

pub fn Estimates.new(acoustics: Acoustics, notes: [Note], radius: Microseconds) -> Estimates {
  var is_struck = [false; pitch.count], ranks = [u8(0); pitch.count]
  for note in notes { is_struck[note.pitch] |= not note.is_melody }
  bells = acoustics.spectrum.bells.filter(
    bell => [-octave, 0, octave].any(step => is_struck.get(Int(bell) + step) == true)
  )
  for rank, bell in bells { ranks[bell] = u8(rank) }

  unit = F64(radius + 1) / F64((1 << doublings) - 2)
  var curves = List.filled(bells.size * bells.size, [Knot {}; knot_count])
  parallel.each_index(
    bells.size,
    rank => fill_curves(acoustics, bells[rank], bells, unit, edit curves.chunk(rank, bells.size)),
  )
  Estimates {
    radius,
    units_in_a_microsecond: F32(1.0 / unit),
    ranks,
    bell_count: bells.size,
    curves,
  }
}

fn gap_at(knot: Int, unit: F64) -> F64 {
  (F64(F32.from_bits(u32(bits_of_one + (knot << dropped_bits)))) - 1.0) * unit
}

simd fn fill_curves(
  acoustics: Acoustics,
  earlier: Pitch,
  bells: [Pitch],
  unit: F64,
  edit curves: [Curve],
) {
  span = acoustics.span(earlier)
  var factors = List<(Pack, Pack)>()
  for knot in 0..knot_count {
    gap = gap_at(knot, unit)
    step = gap_at(knot + 1, unit) - gap
    factors.clear()
    for p in span.start..span.end {
      if gap > F64(acoustics.lives[p]) { break }
      rates = acoustics.groups()[p].rates
      fades = packs.halved(packs.scale(rates, gap))
      bends = packs.scale(rates, step * 2.0.ln())
      factors.push((fades, packs.of(k => fades[k] * bends[k] * bends[k] / 8.0)))
    }

    for rank, later in bells {
      var points = packs.zeros, sag = packs.zeros
      for nth, weights in acoustics.bell_row(later)[span.start..][..factors.size] {
        points = packs.mul_add(weights, factors[nth].0, points)
        sag = packs.mul_add(weights, factors[nth].1, sag)
      }

      curves[rank][knot] = Knot {
        points: to_table(packs.total(points)),
        sag: to_table(packs.total(sag)),
      }
    }
  }
}

// This keeps clear of the subnormal range.
inline fn to_table(points: Points) -> F32 { F32(points + 1e-25) }

// A swap, in the form that the table takes.
pub type Sketch { taken: F32 = 0.0, given: F32 = 0.0, from: u8 = 0, to: u8 = 0 }

pub const no_sketch = Sketch {}

pub inline fn Estimates.sketch(self, swap: Swap) -> Sketch {
  Sketch {
    taken: F32(swap.taken()),
    given: F32(swap.given()),
    from: @ranks[swap.from],
    to: @ranks[swap.to],
  }
}

// The least and the most that the overlap could be, if `b` comes `delay` after `a`. That may be
// negative. Beyond the radius, the answer means nothing.
pub inline fn Estimates.bounds(self, a: Sketch, b: Sketch, delay: Int) -> (Points, Points) {
  place = F32(min(delay.abs(), @radius)).mul_add(@units_in_a_microsecond, 1.0).bits() - bits_of_one
  knot = Int(place >> dropped_bits)
  along = F32(Int(place % (1 << dropped_bits))) / F32(1 << dropped_bits)

  // The earlier bell picks the table's row, and which that is can't be predicted.
  b_stride = 1 + Int(delay < 0) * (@bell_count - 1)
  a_stride = @bell_count + 1 - b_stride
  (a_from, a_to) = (a.from * a_stride, a.to * a_stride)
  (b_from, b_to) = (b.from * b_stride, b.to * b_stride)
  gained = @mix(knot, a_from + b_from, a.taken * b.taken, a_to + b_to, a.given * b.given)
  lost = @mix(knot, a_from + b_to, a.taken * b.given, a_to + b_from, a.given * b.taken)

  (start, end) = (gained[0] - lost[0], gained[2] - lost[2])
  line = (end - start).mul_add(along, start)
  (sagging, slack) = (4.0 * along * (1.0 - along), rounding * (gained[0] + lost[0]))
  (F64(line - gained[1].mul_add(sagging, slack)), F64(line + lost[1].mul_add(sagging, slack)))
}

// A knot and the next, of the sum of two curves that are each scaled.
inline fn Estimates.mix(self, knot: Int, a: Int, a_scale: F32, b: Int, b_scale: F32) -> [F32; 3] {
  (first, second) = (@curves[a], @curves[b])
  [
    first[knot].points.mul_add(a_scale, second[knot].points * b_scale),
    first[knot].sag.mul_add(a_scale, second[knot].sag * b_scale),
    first[knot + 1].points.mul_add(a_scale, second[knot + 1].points * b_scale),
  ]
}
