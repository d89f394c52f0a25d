// What's ringing at a batch of barlines, and the roughness that's pending there.
//
// Pending roughness is what the bells would go on to make if nothing more were struck. It's a sum
// over every pair of overtones, of their weight times both levels. The weights between two groups
// are worked out once for the batch, and stay in registers while they serve each barline at which
// the two are loud enough to show in the sum.
import masks
import ./acoustics { Acoustics, memory_of, strength }
import ./packs { Pack }
import ./performance { Performance }
import ./pitch { Pitch }
import ./score { Microseconds, Score }
import ./spectrum { Points }

// The most barlines in a batch. With more, their levels wouldn't stay in a core's own cache.
pub const most = 192

// A number for each barline of a batch, and a spare pack so that it can be read one along.
pub type Series = [F64; most + packs.size]

pub const silent: Series = [0.0; most + packs.size]

// Some bars, in order, with their barlines. Neighboring bars share one.
pub type Batch {
  pub readonly times: List<Microseconds> = [],
  // Each bar's index in the score, and that of the barline that it starts at.
  pub readonly bars: List<(Size, Size)> = [],
}

// A few hundred bars are still spread over this many batches, to keep the cores busy.
const batches_wanted = 4
const fewest = 32

// `bars` holds indexes into the score's, in order.
pub fn batches(acoustics: Acoustics, score: Score, bars: [Size]) -> List<Batch> {
  shared = List.filled_by(bars.size, i => Int(bars.get(i + 1) == bars[i] + 1)).sum()
  count = 2 * bars.size - shared
  room = (count / max(count.ceil_div(most - 4), 1).round_up(batches_wanted) + 4).clamp(fewest, most)
  var found = List<Batch>(), batch = Batch {}
  for index in bars {
    bar = score.bars[index]
    is_apart =
      count <= fewest and batch.times.last() is some(last) and bar.start - last > acoustics.memory
    if batch.times.size + 2 > room or is_apart { found.push(replace(edit batch, Batch {})) }
    if batch.times.last() != bar.start { batch.times.push(bar.start) }
    batch.bars.push((index, batch.times.size - 1))
    batch.times.push(bar.end)
  }

  if not batch.bars.is_empty() { found.push(batch) }
  found
}

pub data Strike { onset: Microseconds, strength: F64, note: Size }

// A level's logarithm, rounded up.
type Loudness = i16 where -1100 <= it <= 1100

const inaudible: Loudness = -1100

// One group's levels, at the barlines where it's still live.
type Track {
  loudness: [Loudness; most] = [inaudible; most],
  loudest: Loudness = inaudible,
  slots: [u8; most] = [0; most],  // where each barline is in `levels`
  levels: List<Pack> = [],
}

// A bell that can be heard in a batch.
pub type Bell {
  pub readonly pitch: Pitch,
  strikes: List<Strike>,
  // How many of those come before each barline.
  struck_by: List<Size>,
  tracks: List<Track>,  // one for each of its groups
}

// The levels of the bell's `nth` group, just before anything is struck on a barline.
pub inline fn Bell.levels(self, nth: Size, barline: Size) -> Pack {
  track = @tracks[nth]
  if track.loudness[barline] == inaudible {
    packs.zeros
  } else {
    track.levels[track.slots[barline]]
  }
}

// No overtone of the bell is above this level on a barline.
pub fn Bell.highest_level(self, barline: Size) -> F64 {
  var highest = 0.0
  for nth in 0..@tracks.size { highest = max(highest, packs.largest(@levels(nth, barline))) }
  highest
}

// Its strikes in the bar that starts at a barline.
pub inline fn Bell.strikes_after(self, barline: Size) -> [Strike] {
  @strikes[@struck_by[barline]..@struck_by[barline + 1]]
}

// The note that last struck it before a barline. There has to be one.
pub fn Bell.latest_before(self, barline: Size) -> Size { @strikes[@struck_by[barline] - 1].note }

// The bells that can be heard in a batch, in order of pitch.
pub fn Batch.bells(self, acoustics: Acoustics, performance: Performance) -> List<Bell> {
  var strikes = List.filled(pitch.count, List<Strike>()), next: Size = 0
  score = performance.score
  for (index, barline) in @bars {
    from = @times[barline] - acoustics.memory
    if score.notes.get(next) is some(note) and note.onset < from {
      next = score.first_note_from(from)
    }

    end = score.notes_in(index).end
    for i in next..end {
      note = performance.note(i) else continue
      strikes[note.pitch].push(Strike {
        onset: note.onset,
        strength: strength(note.dynamic),
        note: i,
      })
    }

    next = end
  }

  var bells = List<Bell>()
  for key, edit own in strikes {
    if not own.is_empty() {
      bells.push(follow(acoustics, Pitch(key), own.take(), @times))
    }
  }

  bells
}

const words = most / 64

// Works out a bell's levels after each strike, and from those, at each barline.
simd fn follow(
  acoustics: Acoustics,
  pitch: Pitch,
  take strikes: List<Strike>,
  times: [Microseconds],
) -> Bell {
  // For each barline, the time since the last strike, and for each strike, until the next barline.
  var ages = [Int.max_value(); most], waits = List<Int>(), struck_by = List<Size>()
  waits.reserve_exact(strikes.size)
  struck_by.reserve_exact(times.size)
  for barline, time in times {
    while strikes.get(waits.size) is some(strike) and strike.onset < time {
      waits.push(time - strike.onset)
    }

    struck_by.push(waits.size)
    if waits.size > 0 { ages[barline] = time - strikes[waits.size - 1].onset }
  }

  span = acoustics.span(pitch)
  var tracks = List.filled(span.end - span.start, Track {})
  var after_strikes = List.filled(strikes.size, packs.zeros)
  for nth, edit track in tracks {
    (group, life) = (acoustics.groups()[span.start + nth], acoustics.lives[span.start + nth])
    var live = [u64(0); words], count = 0
    for word in 0..words {
      live[word] = masks.bitmask_x64(k => ages[word * 64 + k] <= life)
      count += live[word].count_ones()
    }

    if count == 0 { break }
    var levels = packs.zeros, previous = 0
    for i, strike in strikes {
      if waits[i] > memory_of(life) { continue }
      fades = packs.fades(group.rates, strike.onset - previous)
      levels = packs.mul_add(levels, fades, [strike.strength; packs.size])
      (after_strikes[i], previous) = (levels, strike.onset)
    }

    track.levels.reserve_exact(count)
    each_barline(live, barline => {
      heard =
        packs.faded(after_strikes[struck_by[barline] - 1], packs.fades(group.rates, ages[barline]))
      track.slots[barline] = u8(track.levels.size)
      track.levels.push(heard)
    })

    each_barline(live, barline => {
      loudness = loudness_of(track.levels[track.slots[barline]][group.slowest])
      (track.loudness[barline], track.loudest) = (loudness, max(track.loudest, loudness))
    })
  }

  Bell { pitch, strikes, struck_by, tracks }
}

inline fn loudness_of(level: F64) -> Loudness { Loudness(Int(level.bits() >> 52) - 1022) }

inline fn each_barline(chosen: [u64; words], visit: fn(Size)) {
  for word in 0..words {
    var bits = chosen[word]
    while bits != 0 {
      visit(word * 64 + masks.first_set_bit(bits))
      bits = masks.clear_first_set_bit(bits)
    }
  }
}

// Two groups make much less than their weights' ceiling times their highest levels, and so that can
// be this many halvings above a floor without showing in a sum.
const ceilings_overshoot = 6.0

// Returns all that's pending at each of `count` barlines. On the way, it shows `visit` the part
// that's between each two bells, by their places in `bells`. The two may be the same.
// With a `tolerance` it's quicker, and the total may fall short by that much.
pub inline fn pending(
  acoustics: Acoustics,
  bells: [Bell],
  count: Size,
  tolerance: Points,
  visit: fn(Size, Size, Series),
) -> Series {
  var total = silent, between = silent, sums = List.filled(most, packs.zeros)
  groups = F64(acoustics.groups().size)
  tolerated = (tolerance / (groups * (groups + 1.0) / 2.0)).log2()
  for a, lower in bells {
    floor = max(acoustics.floor(lower.pitch) + ceilings_overshoot, tolerated)
    for b in a..bells.size {
      if add_pairs(acoustics, lower, bells[b], floor, edit sums) {
        collect(edit sums, count, edit between, edit total)
        visit(a, b, between)
      } else {
        visit(a, b, silent)
      }
    }
  }

  total
}

// Adds what's pending between two bells to each barline's sums. Returns false if there's nothing.
simd fn add_pairs(
  acoustics: Acoustics,
  lower: Bell,
  upper: Bell,
  floor: F64,
  edit sums: [Pack],
) -> Bool {
  require sums.size == most

  (first, second) = (acoustics.span(lower.pitch).start, acoustics.span(upper.pitch).start)
  var has_any = false
  for i, a in lower.tracks {
    for j, b in upper.tracks {
      (p, q) = (first + i, second + j)
      shortfall = floor - acoustics.spectrum.ceiling(p, q)
      if q < p or F64(a.loudest + b.loudest) < shortfall { continue }

      needed = i16(shortfall.ceil().to_int_clamped(-999, 999))
      var loud_enough = [u64(0); words], any: u64 = 0
      for word in 0..words {
        loud_enough[word] =
          masks.bitmask_x64(k => a.loudness[word * 64 + k] + b.loudness[word * 64 + k] >= needed)
        any |= loud_enough[word]
      }

      if any == 0 { continue }
      has_any = true

      // Within one group, each pair comes up twice.
      share = if p == q { 0.5 } else { 1.0 }
      var weights = [packs.zeros; packs.size]
      for k in 0..packs.size {
        weights[k] =
          packs.scale(acoustics.groups()[p].weights_with(acoustics.groups()[q], k), share)
      }

      each_barline(loud_enough, barline => {
        levels = b.levels[b.slots[barline]]
        var even = packs.scale(weights[0], levels[0]), odd = packs.scale(weights[1], levels[1])
        for k in 1..packs.size / 2 {
          even = packs.scale_add(weights[2 * k], levels[2 * k], even)
          odd = packs.scale_add(weights[2 * k + 1], levels[2 * k + 1], odd)
        }

        sums[barline] =
          packs.mul_add(packs.add(even, odd), a.levels[a.slots[barline]], sums[barline])
      })
    }
  }

  has_any
}

// Sets `between` to the total of each barline's sums, adds that to `total`, and empties the sums.
simd fn collect(edit sums: [Pack], count: Size, edit between: Series, edit total: Series) {
  require sums.size == most, count <= most

  for block in 0..count.ceil_div(packs.size) {
    at = block * packs.size
    var rows = [packs.zeros; packs.size]
    for k in 0..packs.size { rows[k] = replace(edit sums[at + k], packs.zeros) }
    found = packs.totals(rows)
    for k in 0..packs.size { between[at + k] = found[k] }
    for k in 0..packs.size { total[at + k] += found[k] }
  }
}
