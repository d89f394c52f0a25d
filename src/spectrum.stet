// The instrument's overtones, in groups of eight, and how rough any two of them are.
//
// Two overtones are as rough as `beating` says, times both of their amplitudes. Each amplitude
// dies away exponentially, so all the roughness that the pair has yet to make is its present
// roughness over the sum of the two rates. That's the pair's weight. It covers the whole ring-out
// exactly, and so nothing here samples time.
//
// An overtone's level is its amplitude over what one mezzo-forte strike gives it.
import ./instrument { Instrument, Overtone }
import ./packs { Pack }
import ./pitch { Pitch }
import ./score { Span }

// Roughness that's added up over time. Two overtones as loud as the instrument's loudest, at their
// roughest spacing, make about 100 points a second.
pub type Points = F64

const points_per_second = 556.0

// Eight overtones of one bell, in order of frequency. A bell's last group is filled out with silent
// ones.
pub type Group {
  hertz: Pack,
  // What a hertz above each overtone counts for, on the curve of roughness.
  slopes: Pack,
  // Scaled so that a weight comes out in points.
  amplitudes: Pack,
  // How many times each amplitude halves in a microsecond.
  pub readonly rates: Pack,
  // The overtone that lasts the longest, and so always has the highest level.
  pub readonly slowest: Size,
  // Where each overtone comes in its bell's lines of the file.
  pub readonly positions: [Size; packs.size],
}

// What's needed to put a ceiling on a group's weights, without working them out.
type Outline { lowest: F64, highest: F64, slope: F64, size: F64 }

pub type Spectrum {
  pub readonly groups: List<Group>,
  // Where each bell's groups are, indexed by pitch. It's empty if there's no such bell.
  pub readonly spans: List<Span>,
  pub readonly bells: List<Pitch>,  // in order
  outlines: List<Outline>,
}

pub fn Spectrum.new(instrument: Instrument) -> Spectrum {
  loudest = instrument.loudest()
  var groups = List<Group>(), spans = List.filled(pitch.count, Span {})
  bells = instrument.bells.keys().sorted()
  for key in bells {
    overtones = (instrument.bells.get(key) else panic("it's one of the keys")).overtones[..]
    start = groups.size
    for positions in overtones.sorted_indexes((a, b) => a.hertz < b.hertz).chunks(packs.size) {
      groups.push(group_of(overtones, positions, loudest))
    }

    spans[key] = Span { start, end: groups.size }
  }

  outlines = groups.map(outline_of)
  Spectrum { groups, spans, bells, outlines }
}

// 60 dB is a thousandfold fall.
const halvings_in_a_decay = 1000.0.log2()
const halvings_in_a_decibel = halvings_in_a_decay / 60.0
const amplitude_scale = (points_per_second / F64(score.second) / 2.0.ln()).sqrt()

simd fn group_of(overtones: [Overtone], chosen: [Int], loudest: F64) -> Group {
  var positions = [Size(0); packs.size], hertz = packs.zeros
  var halvings = packs.zeros, decays = packs.zeros
  for k in 0..packs.size {
    positions[k] = chosen[min(k, chosen.size - 1)]
    overtone = overtones[positions[k]]
    hertz[k] = overtone.hertz
    halvings[k] = (loudest - overtone.decibels) * halvings_in_a_decibel
    decays[k] = overtone.decay_seconds * F64(score.second)
  }

  amplitudes = packs.halved(halvings)
  Group {
    hertz,
    slopes: packs.of(k => 0.24 / (0.0207 * hertz[k] + 18.96)),
    amplitudes: packs.of(k => if k < chosen.size { amplitudes[k] * amplitude_scale } else { 0.0 }),
    rates: packs.of(k => halvings_in_a_decay / decays[k]),
    slowest: decays.find_max_by(decay => decay) else panic("a pack isn't empty"),
    positions,
  }
}

// Sethares's fit of the Plomp-Levelt curve is e^(-3.51 x) - e^(-5.75 x). It's 0 for a unison, peaks
// at about 0.18 a quarter of a critical band apart, and then falls away.
const gentle = 3.51 / 2.0.ln()
const steep = 5.75 / 2.0.ln()

inline fn beating(distances: Pack) -> Pack {
  slow = packs.halved(packs.of(k => gentle * distances[k]))
  fast = packs.halved(packs.of(k => steep * distances[k]))
  packs.of(k => slow[k] - fast[k])
}

// The weight of each of these overtones with overtone `j` of `other`.
pub inline fn Group.weights_with(self, other: Group, j: Int) -> Pack {
  (hertz, slope) = (other.hertz[j], other.slopes[j])
  (amplitude, rate) = (other.amplitudes[j], other.rates[j])

  // The lower overtone's slope is the one that counts, and it's the greater of the two.
  slopes = packs.larger(@slopes, [slope; packs.size])
  roughness = beating(packs.of(k => (@hertz[k] - hertz).abs() * slopes[k]))
  packs.of(k => roughness[k] * (@amplitudes[k] * amplitude / (@rates[k] + rate)))
}

// Two rates add up to at least twice their geometric mean. So a weight is at most the curve's
// height times a number for each overtone, and `size` is the logarithm of those numbers' sum.
fn outline_of(group: Group) -> Outline {
  last = packs.size - 1
  size = packs.total(packs.of(k => group.amplitudes[k] / (2.0 * group.rates[k]).sqrt())).log2()
  Outline { lowest: group.hertz[0], highest: group.hertz[last], slope: group.slopes[last], size }
}

// The curve's peak is 0.1798.
const halvings_at_the_peak = 2.47

// The 64 weights between two groups add up to no more than 2 to this power.
pub inline fn Spectrum.ceiling(self, first: Int, second: Int) -> F64 {
  (a, b) = (@outlines[first], @outlines[second])
  (up, down) = ((b.lowest - a.highest) * a.slope, (a.lowest - b.highest) * b.slope)
  halvings = gentle * (if up > down { up } else { down })
  a.size + b.size - (if halvings > halvings_at_the_peak { halvings } else { halvings_at_the_peak })
}
