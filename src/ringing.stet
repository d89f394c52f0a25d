// What's ringing at a moment, as a sweep through a passage of the score goes along.
//
// Each call works only on the `live` groups, which sweep.stet chooses for each bar.
import ./acoustics { Acoustics }
import ./packs { Pack }
import ./score { Microseconds, Span }
import ./spectrum { Points }

// Music repeats a few gaps between strikes, so a small cache saves nearly every exponential.
const cache_slots = 12

type Fades { gap: Microseconds, last_used: Int, factors: List<Pack> }

pub type Ringing {
  // One for each group. Those that aren't live are out of date.
  levels: List<Pack>,
  time: Microseconds = 0,
  // The number of bars that have been entered, and for each group, the last of them that it was
  // live in.
  turn: Int = 0,
  live_in: List<Int>,
  cache: List<Fades> = [],
}

// Starts in silence.
pub fn Ringing.new(acoustics: Acoustics) -> Ringing {
  count = acoustics.groups().size
  Ringing { levels: List.filled(count, packs.zeros), live_in: List.filled(count, -1) }
}

pub fn Ringing.silence(edit self) { @turn += 1 }

// Begins a bar, in which the groups that weren't live in the last one start from silence.
pub simd fn Ringing.enter(edit self, live: [u32]) {
  for p in live {
    kept = F64(Int(@live_in[p] == @turn))
    @levels[p] = packs.scale(@levels[p], kept)
    @live_in[p] = @turn + 1
  }

  @turn += 1
}

// Lets the overtones die away for the gap between the present and `time`, whichever is earlier.
pub inline fn Ringing.move_to(edit self, acoustics: Acoustics, live: [u32], time: Microseconds) {
  if time == @time { return }
  slot = @slot_for(acoustics, (time - @time).abs())
  fade(edit @levels, live, @cache[slot].factors)
  @time = time
}

simd fn Ringing.slot_for(edit self, acoustics: Acoustics, gap: Microseconds) -> Size {
  for slot, edit fades in @cache {
    if fades.gap == gap {
      fades.last_used = @turn
      return slot
    }
  }

  if @cache.size < cache_slots {
    @cache.push(Fades { gap, last_used: -1, factors: List.filled(@levels.size, packs.zeros) })
  }

  slot = @cache.find_min_by(fades => fades.last_used) else panic("the cache isn't empty")
  edit fades = @cache[slot]
  (fades.gap, fades.last_used) = (gap, @turn)
  for p, group in acoustics.groups() { fades.factors[p] = packs.fades(group.rates, gap) }
  slot
}

simd fn fade(edit levels: [Pack], live: [u32], factors: [Pack]) {
  require factors.size == levels.size

  for p in live { levels[p] = packs.faded(levels[p], factors[p]) }
}

// Strikes a bell at the present moment.
pub inline fn Ringing.strike(edit self, groups: Span, strength: F64) {
  for edit level in @levels[groups.start..groups.end] {
    level = packs.add(level, [strength; packs.size])
  }
}

pub inline fn Ringing.total(self, groups: Span) -> F64 {
  var sum = packs.zeros
  for level in @levels[groups.start..groups.end] { sum = packs.add(sum, level) }
  packs.total(sum)
}

// All the roughness that a mezzo-forte strike of a bell, now, would make with what's ringing.
pub inline fn Ringing.clash_with(self, live: [u32], row: [Pack]) -> Points {
  dot(@levels, live, row)
}

// An addition has to wait for the one before it, so there are several sums.
const sums_at_once = 4

simd fn dot(levels: [Pack], live: [u32], row: [Pack]) -> Points {
  require row.size == levels.size

  var sums = [packs.zeros; sums_at_once], at: Size = 0
  while at + sums_at_once <= live.size {
    for k in 0..sums_at_once {
      p = live[at + k]
      sums[k] = packs.mul_add(row[p], levels[p], sums[k])
    }

    at += sums_at_once
  }

  for p in live[at..] { sums[0] = packs.mul_add(row[p], levels[p], sums[0]) }
  packs.total(packs.add(packs.add(sums[0], sums[1]), packs.add(sums[2], sums[3])))
}

pub inline fn Ringing.add_row(edit self, live: [u32], row: [Pack], scale: F64) {
  add_scaled(edit @levels, live, row, scale)
}

simd fn add_scaled(edit levels: [Pack], live: [u32], row: [Pack], scale: F64) {
  require row.size == levels.size

  for p in live { levels[p] = packs.scale_add(row[p], scale, levels[p]) }
}
