// What's ringing at a moment, as a sweep through a segment of the score goes along.
//
// Each call works only on the `live` groups, which sweep.stet chooses for each bar.
import ./acoustics { Acoustics, strength }
import ./packs { Pack }
import ./pitch { Pitch }
import ./score { Microseconds, Note, Span }
import ./spectrum { Points }

// Music repeats a few gaps between strikes, so a small cache saves nearly every exponential.
const cache_slots = 12

type Fades { gap: Microseconds, last_used: Int, factors: List<Pack> }

pub type Ringing {
  // One for each group. Those that aren't live are out of date.
  levels: List<Pack>,
  time: Microseconds = 0,
  // The number of bars that have been entered, and for each group, the last of them that it was
  // live in.
  turn: Int = 0,
  live_in: List<Int>,
  cache: List<Fades> = [],
}

// Starts in silence.
pub fn Ringing.new(acoustics: Acoustics) -> Ringing {
  count = acoustics.groups().size
  Ringing { levels: List.filled(count, packs.zeros), live_in: List.filled(count, -1) }
}

pub fn Ringing.silence(edit self) { @turn += 1 }

// Begins a bar, in which the groups that weren't live in the last one start from silence.
pub simd fn Ringing.enter(edit self, live: [u32]) {
  for p in live {
    kept = F64(Int(@live_in[p] == @turn))
    @levels[p] = packs.scale(@levels[p], kept)
    @live_in[p] = @turn + 1
  }

  @turn += 1
}

// Most of a sweep's time goes on loading rows, so one pass over the groups serves this many notes.
pub const chord_size = 4

// Up to `chord_size` strikes that come at once.
pub data Chord {
  size: Size = 0,
  bells: [Pitch; chord_size] = [12; chord_size],
  strengths: [F64; chord_size] = [0.0; chord_size],
}

pub inline fn Chord.add(edit self, note: Note) {
  (@bells[@size], @strengths[@size]) = (note.pitch, strength(note.dynamic))
  @size += 1
}

// What a mezzo-forte strike of `bell` makes with the first `count` of these, if it comes with them.
pub inline fn Chord.clash_with(self, acoustics: Acoustics, count: Size, bell: Pitch) -> Points {
  var sum = 0.0
  for nth in 0..count {
    sum += @strengths[nth] * acoustics.at_once(bell, @bells[nth])
  }

  sum
}

// Lets the overtones die away until `time`. Returns the roughness that a mezzo-forte strike of each
// of a chord's bells would then make with them.
pub inline fn Ringing.go_on(
  edit self,
  acoustics: Acoustics,
  live: [u32],
  time: Microseconds,
  chord: Chord,
) -> [Points; chord_size] {
  slot = @slot_for(acoustics, time)
  factors = @cache[slot].factors[..]
  match chord.size {
    0 => fade_and_clash<0>(edit @levels, live, factors, acoustics, chord)
    1 => fade_and_clash<1>(edit @levels, live, factors, acoustics, chord)
    2 => fade_and_clash<2>(edit @levels, live, factors, acoustics, chord)
    3 => fade_and_clash<3>(edit @levels, live, factors, acoustics, chord)
    else => fade_and_clash<4>(edit @levels, live, factors, acoustics, chord)
  }
}

// Adds the rows of a chord's strikes, and then lets everything die away back to `time`.
pub inline fn Ringing.go_back(
  edit self,
  acoustics: Acoustics,
  live: [u32],
  time: Microseconds,
  chord: Chord,
) {
  slot = @slot_for(acoustics, time)
  factors = @cache[slot].factors[..]
  match chord.size {
    0 => add_and_fade<0>(edit @levels, live, factors, acoustics, chord)
    1 => add_and_fade<1>(edit @levels, live, factors, acoustics, chord)
    2 => add_and_fade<2>(edit @levels, live, factors, acoustics, chord)
    3 => add_and_fade<3>(edit @levels, live, factors, acoustics, chord)
    else => add_and_fade<4>(edit @levels, live, factors, acoustics, chord)
  }
}

// The row of a chord's `nth` bell, or else `other`, which only stands in for it.
inline fn row_of<n>(acoustics: Acoustics, chord: Chord, nth: Int, other: [Pack]) -> [Pack] {
  if nth < n { acoustics.bell_row(chord.bells[nth])[..other.size] } else { other }
}

simd fn fade_and_clash<n>(
  edit levels: [Pack],
  live: [u32],
  factors: [Pack],
  acoustics: Acoustics,
  chord: Chord,
) -> [Points; chord_size] {
  require factors.size == levels.size

  (a, b) = (row_of<n>(acoustics, chord, 0, factors), row_of<n>(acoustics, chord, 1, factors))
  (c, d) = (row_of<n>(acoustics, chord, 2, factors), row_of<n>(acoustics, chord, 3, factors))
  var sums = [packs.zeros; chord_size]
  for p in live {
    level = packs.faded(levels[p], factors[p])
    levels[p] = level
    if n > 0 { sums[0] = packs.add(sums[0], packs.mul(a[p], level)) }
    if n > 1 { sums[1] = packs.mul_add(b[p], level, sums[1]) }
    if n > 2 { sums[2] = packs.mul_add(c[p], level, sums[2]) }
    if n > 3 { sums[3] = packs.mul_add(d[p], level, sums[3]) }
  }

  var clashes = [0.0; chord_size]
  for nth in 0..n { clashes[nth] = packs.total(sums[nth]) }
  clashes
}

simd fn add_and_fade<n>(
  edit levels: [Pack],
  live: [u32],
  factors: [Pack],
  acoustics: Acoustics,
  chord: Chord,
) {
  require factors.size == levels.size

  (a, b) = (row_of<n>(acoustics, chord, 0, factors), row_of<n>(acoustics, chord, 1, factors))
  (c, d) = (row_of<n>(acoustics, chord, 2, factors), row_of<n>(acoustics, chord, 3, factors))
  strengths = chord.strengths
  for p in live {
    var level = levels[p]
    if n > 0 { level = packs.scale_add(a[p], strengths[0], level) }
    if n > 1 { level = packs.scale_add(b[p], strengths[1], level) }
    if n > 2 { level = packs.scale_add(c[p], strengths[2], level) }
    if n > 3 { level = packs.scale_add(d[p], strengths[3], level) }
    levels[p] = packs.faded(level, factors[p])
  }
}

// Moves the present to `time`, and returns where the cache has the fades for that gap.
simd fn Ringing.slot_for(edit self, acoustics: Acoustics, time: Microseconds) -> Size {
  gap = (time - replace(edit @time, time)).abs()
  for slot, edit fades in @cache {
    if fades.gap == gap {
      fades.last_used = @turn
      return slot
    }
  }

  if @cache.size < cache_slots {
    @cache.push(Fades { gap, last_used: -1, factors: List.filled(@levels.size, packs.zeros) })
  }

  slot = @cache.find_min_by(fades => fades.last_used) else panic("the cache isn't empty")
  edit fades = @cache[slot]
  (fades.gap, fades.last_used) = (gap, @turn)
  for p, group in acoustics.groups() { fades.factors[p] = packs.fades(group.rates, gap) }
  slot
}

// Strikes a chord at the present moment.
pub inline fn Ringing.strike(edit self, acoustics: Acoustics, chord: Chord) {
  for nth in 0..chord.size {
    span = acoustics.span(chord.bells[nth])
    for edit level in @levels[span.start..span.end] {
      level = packs.add(level, [chord.strengths[nth]; packs.size])
    }
  }
}

pub inline fn Ringing.total(self, groups: Span) -> F64 {
  packs.total_of(@levels[groups.start..groups.end])
}

// All the roughness that a mezzo-forte strike of a bell, now, would make with what's ringing.
pub inline fn Ringing.clash_with(self, live: [u32], row: [Pack]) -> Points {
  dot(@levels, live, row)
}

// An addition has to wait for the one before it, so there are several sums.
const sums_at_once = 4

simd fn dot(levels: [Pack], live: [u32], row: [Pack]) -> Points {
  require row.size == levels.size

  var sums = [packs.zeros; sums_at_once], at: Size = 0
  while at + sums_at_once <= live.size {
    for k in 0..sums_at_once {
      p = live[at + k]
      sums[k] = packs.mul_add(row[p], levels[p], sums[k])
    }

    at += sums_at_once
  }

  for p in live[at..] { sums[0] = packs.mul_add(row[p], levels[p], sums[0]) }
  packs.total(packs.add(packs.add(sums[0], sums[1]), packs.add(sums[2], sums[3])))
}
