// What's ringing at a moment, as a sweep through the score goes along.
import ./acoustics { Acoustics, strength }
import ./packs { Pack }
import ./pitch { Pitch }
import ./score { Microseconds, Note }
import ./spectrum { Points }

// Music repeats a few gaps between strikes, so a small cache saves nearly every exponential. Its
// size is a prime, since the gaps are multiples of one another.
const cache_slots = 61

data Fades { gap: Microseconds = 0, factors: List<Pack> = [] }

pub type Ringing {
  // One for each overtone.
  pub readonly levels: List<Pack>,
  time: Microseconds,
  cache: List<Fades>,
}

// Starts in silence.
pub fn Ringing.new(acoustics: Acoustics) -> Ringing {
  Ringing {
    levels: List.filled(acoustics.groups().size, packs.zeros),
    time: 0,
    cache: List.filled(cache_slots, Fades {}),
  }
}

// Lets every overtone die away for the gap between the present and `time`, whichever is earlier.
pub simd fn Ringing.move_to(edit self, acoustics: Acoustics, time: Microseconds) {
  gap = (time - @time).abs()
  if gap == 0 { return }

  edit fades = @cache[gap % cache_slots]
  if fades.gap != gap {
    fades.gap = gap
    fades.factors.grow_to(acoustics.groups().size, packs.zeros)
    for p, group in acoustics.groups() { fades.factors[p] = packs.fades(group.rates, gap) }
  }

  for p in 0..@levels.size { @levels[p] = packs.faded(@levels[p], fades.factors[p]) }
  @time = time
}

// Strikes a note's bell at the present moment.
pub fn Ringing.strike(edit self, acoustics: Acoustics, note: Note) {
  span = acoustics.span(note.pitch)
  for edit level in @levels[span.start..span.end] {
    level = packs.add(level, [strength(note.dynamic); packs.size])
  }
}

// All the roughness that a mezzo-forte strike of `bell`, now, would make with what's ringing.
pub simd fn Ringing.clash_with(self, acoustics: Acoustics, bell: Pitch) -> Points {
  var sum = packs.zeros
  for p, weights in acoustics.bell_row(bell) { sum = packs.mul_add(weights, @levels[p], sum) }
  packs.total(sum)
}

pub simd fn Ringing.add_scaled(edit self, row: [Pack], scale: F64) {
  for p, weights in row { @levels[p] = packs.scale_add(weights, scale, @levels[p]) }
}
