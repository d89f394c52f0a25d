// How much less two changes save together than apart. That's negative if they help each other.
//
// It's what the later change takes off the roughness that it makes with the earlier note as
// written, less what it takes off with that note as changed.
import ./acoustics { Acoustics, strength }
import ./packs { Pack }
import ./pitch { Pitch }
import ./score { Dynamic, Microseconds, Note }
import ./spectrum { Points }
import ./voicing { Change }

// A change as the ear has it: some strength is taken from one bell, and some may be given to
// another.
pub type Swap {
  pub readonly onset: Microseconds,
  pub readonly from: Pitch,
  pub readonly to: Pitch,
  // These index `strengths`, which keeps it small.
  written: u8,
  kept: u8,
  moved: u8,
}

const silent = u8(Dynamic.all.size)
const strengths: List<F64> = Dynamic.all.map(dynamic => strength(dynamic)) + [0.0]

pub inline fn Swap.new(note: Note, change: Change) -> Swap {
  written = u8(Int(note.dynamic))
  (kept, moved, to) = match change {
    :soften(dynamic) => (u8(Int(dynamic)), silent, note.pitch)
    :shift(key) => (silent, written, key)
    :omit => (silent, silent, note.pitch)
  }

  Swap { onset: note.onset, from: note.pitch, to, written, kept, moved }
}

pub inline fn Swap.taken(self) -> F64 { strengths[@written] - strengths[@kept] }

pub inline fn Swap.given(self) -> F64 { strengths[@moved] }

pub inline fn between(acoustics: Acoustics, a: Swap, b: Swap) -> Points {
  (earlier, later) = if a.onset <= b.onset { (a, b) } else { (b, a) }
  gap = later.onset - earlier.onset
  var sum = add_relief(packs.zeros, acoustics, earlier.from, earlier.taken(), later, gap)
  if earlier.moved != silent {
    sum = add_relief(sum, acoustics, earlier.to, -earlier.given(), later, gap)
  }

  packs.total(sum)
}

// Adds what a swap takes off the roughness that it makes with a strike of `bell`, `gap` before it.
inline fn add_relief(
  start: Pack,
  acoustics: Acoustics,
  bell: Pitch,
  scale: F64,
  swap: Swap,
  gap: Int,
) -> Pack {
  span = acoustics.span(bell)
  (from, to) = (acoustics.bell_row(swap.from), acoustics.bell_row(swap.to))
  (taken, given) = (scale * swap.taken(), -scale * swap.given())
  var sum = start
  for p in span.start..span.end {
    if gap > acoustics.lives[p] { break }
    weights = packs.scale_add(to[p], given, packs.scale(from[p], taken))
    sum = packs.mul_add(weights, packs.fades(acoustics.groups()[p].rates, gap), sum)
  }

  sum
}
