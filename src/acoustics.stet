// Compares every overtone with every other, once, so that strikes can be measured by table.
import parallel
import ./instrument { Instrument }
import ./packs { Pack }
import ./pitch { Pitch }
import ./score { Dynamic, Microseconds, Span }
import ./spectrum { Group, Points, Spectrum }

// The least roughness that the report can show, and so the least that's worth mentioning.
pub const noticeable: Points = 0.01

// The fast sums and the referee's differ by far less than this, in a figure of this size. So a call
// that's any closer is the referee's to make.
pub inline fn doubt_in(figure: F64) -> F64 { figure * 1e-13 + 1e-11 }

// What's known of one bell.
type Profile {
  // What a mezzo-forte strike will make with each overtone that's ringing at level 1.
  row: List<Pack> = [],
  // By pitch, what it makes with a strike of that bell at the same moment.
  at_once: List<Points> = [],
  // What it makes among its own overtones.
  own: Points = 0.0,
  floor: F64 = 0.0,
  slowest_rate: F64 = F64.infinity(),
}

pub type Acoustics {
  pub readonly spectrum: Spectrum,
  // Strikes that are further apart than this make no measurable roughness together.
  pub readonly horizon: Microseconds,
  // By group, how long after a strike it still makes more roughness than its bell's floor. None
  // outlives the one before it in its bell.
  pub readonly lives: List<Microseconds>,
  // No strike further back than this shows even in the last bit of a level.
  pub readonly memory: Microseconds,
  // Of any overtone, in halvings a microsecond.
  pub readonly slowest_rate: F64,
  profiles: List<Profile>,  // indexed by pitch
}

pub fn Acoustics.new(instrument: Instrument) -> Acoustics {
  spectrum = Spectrum(instrument)

  // Each pair of bells is compared once, by the lower of them, which gives a part of both rows.
  var profiles = List.filled(pitch.count, Profile {})
  var mirrors = List.filled(pitch.count, List<Pack>())
  parallel.each_index(pitch.count, key => {
    mirrors[key] = compare_upward(spectrum, key, edit profiles[key])
  })

  profiles.parallel_each((key, edit profile) => complete(spectrum, mirrors, key, edit profile))

  horizon =
    instrument.bells.map((_, bell) => bell.horizon()).max() else panic("an instrument has a bell")
  lives = parallel.filled_by(pitch.count, key => lives_of(spectrum, profiles, key)).flatten()
  memory = memory_of(lives.max() else panic("an instrument has a bell"))
  slowest_rate = profiles.map(profile => profile.slowest_rate).min() else panic("there are 128")
  Acoustics { spectrum, horizon, lives, memory, slowest_rate, profiles }
}

// A floor is about what rounding loses from a bar of ordinary music, at most. It's lower for a
// bell with little roughness of its own, since a piece may have nothing else.
const highest_floor = 1e-13
const lowest_floor = 1e-45
const floor_for_each_point = 1e-14

// Fills in a bell's profile, apart from the lower bells' part of its row. Returns its own part of
// each higher bell's row, from the top bell down.
fn compare_upward(spectrum: Spectrum, key: Int, edit profile: Profile) -> List<Pack> {
  span = spectrum.spans[key]
  count = span.end - span.start
  if count == 0 { return [] }

  var row = List.filled(spectrum.groups.size, packs.zeros), mirror = List.filled(count, packs.zeros)
  compare(spectrum, span, span, -F64.infinity(), edit row, edit mirror)
  own = packs.total_of(mirror) / 2.0
  floor = (own * floor_for_each_point).clamp(lowest_floor, highest_floor).log2()

  var mirrors = List<Pack>()
  higher = spectrum.bells[spectrum.bells.partition_point(bell => bell <= key)..]
  mirrors.reserve_exact(higher.size * count)
  for bell in reverse higher {
    upper = spectrum.spans[bell]
    mirrors.grow_by(count, packs.zeros)
    compare(spectrum, span, upper, floor, edit row, edit mirrors.last_items(count))
  }

  rates = spectrum.groups[span.start..span.end].map(group => group.rates[group.slowest])
  profile = Profile {
    row,
    own,
    floor,
    slowest_rate: rates.min() else panic("a bell has an overtone"),
  }

  mirrors
}

// Fills in the rest of a profile, from the lower bells' mirrors.
simd fn complete(spectrum: Spectrum, mirrors: [List<Pack>], key: Int, edit profile: Profile) {
  if profile.row.is_empty() { return }
  from_the_top = spectrum.bells.count(bell => bell > key)
  for lower, span in spectrum.spans[..key] {
    count = span.end - span.start
    profile.row[span.start..span.end].copy_from(mirrors[lower][from_the_top * count..][..count])
  }

  profile.at_once = spectrum.spans.map(span => packs.total_of(profile.row[span.start..span.end]))
}

// Adds up the weights between two bells, for each overtone of `upper` in `row`, and for each of
// `lower` in `mirror`.
simd fn compare(
  spectrum: Spectrum,
  lower: Span,
  upper: Span,
  floor: F64,
  edit row: [Pack],
  edit mirror: [Pack],
) {
  for q in upper.start..upper.end {
    var columns = [packs.zeros; packs.size]
    for p in lower.start..lower.end {
      if spectrum.ceiling(p, q) < floor { continue }
      var sum = mirror[p - lower.start]
      for j in 0..packs.size {
        weights = spectrum.groups[p].weights_with(spectrum.groups[q], j)
        columns[j] = packs.add(columns[j], weights)
        sum = packs.add(sum, weights)
      }

      mirror[p - lower.start] = sum
    }

    row[q] = packs.totals(columns)
  }
}

// A group has 8 overtones, either strike may be 2.5 times mezzo-forte, and strikes pile up.
const halvings_of_headroom = 8.0

simd fn lives_of(spectrum: Spectrum, profiles: [Profile], key: Int) -> List<Microseconds> {
  span = spectrum.spans[key]
  var lives: List<Microseconds> = List.filled(span.end - span.start, 0), longest = 0.0
  for p in reverse span.start..span.end {
    var most = packs.zeros
    for other in profiles {
      if other.row.get(p) is some(weights) { most = packs.larger(most, weights) }
    }

    for k, rate in spectrum.groups[p].rates {
      longest = max(longest, (most[k].log2() + halvings_of_headroom - profiles[key].floor) / rate)
    }

    lives[p - span.start] = longest.to_int() else panic("a decay time is finite")
  }

  lives
}

// How far back a group's strikes are followed. Going well past its life means that a level comes
// out the same to the last bit, wherever the work on it began, and so bars that sound alike
// get the same figure.
pub inline fn memory_of(life: Microseconds) -> Microseconds { life + life / 2 }

// The level that a strike adds to each of its bell's overtones.
pub inline fn strength(dynamic: Dynamic) -> F64 { strengths[Int(dynamic)] }

const strengths: List<F64> = Dynamic.all.map(dynamic => 10.0.pow(dynamic.decibels / 20.0))

pub inline fn Acoustics.groups(self) -> [Group] { @spectrum.groups }

// What a strike of `bell` makes with anything halves at least this many times a microsecond.
pub inline fn Acoustics.least_rate(self, bell: Pitch) -> F64 {
  @profiles[bell].slowest_rate + @slowest_rate
}

pub inline fn Acoustics.has(self, bell: Pitch) -> Bool { not @profiles[bell].row.is_empty() }

pub inline fn Acoustics.span(self, bell: Pitch) -> Span { @spectrum.spans[bell] }

// How long after a strike any of a bell's overtones still counts.
pub inline fn Acoustics.life_of(self, bell: Pitch) -> Microseconds { @lives[@span(bell).start] }

// Roughness of less than 2 to this power is lost in rounding, wherever `bell` is struck.
pub inline fn Acoustics.floor(self, bell: Pitch) -> F64 { @profiles[bell].floor }

// What a mezzo-forte strike of `bell` will make with each overtone that's ringing at level 1. It's
// empty if there's no such bell.
pub inline fn Acoustics.bell_row(self, bell: Pitch) -> [Pack] { @profiles[bell].row }

// What a mezzo-forte strike of `bell` makes among its own overtones.
pub inline fn Acoustics.own_roughness(self, bell: Pitch) -> Points { @profiles[bell].own }

// What mezzo-forte strikes of two bells make together if they come at once.
pub inline fn Acoustics.at_once(self, a: Pitch, b: Pitch) -> Points { @profiles[b].at_once[a] }

// All the roughness that a strike of strength `scale` brings, if a mezzo-forte one would make
// `clash` with the other notes.
pub inline fn Acoustics.cost(self, bell: Pitch, scale: F64, clash: Points) -> Points {
  scale * (clash + scale * @own_roughness(bell))
}
