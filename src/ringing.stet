// What's ringing at a moment, as a sweep through the score goes along.
import math
import ./acoustics { Acoustics, Points, strength }
import ./kernels
import ./pitch { Pitch }
import ./score { Microseconds, Note }

// Music repeats a few gaps between strikes, so a small cache saves nearly every exponential. Its
// size is a prime, since the gaps are multiples of one another.
const cache_slots = 61

data Fades { gap: Microseconds = 0, factors: List<F64> = [] }

pub type Ringing {
  // One for each overtone.
  pub readonly levels: List<F64>,
  time: Microseconds,
  cache: List<Fades>,
}

// Starts in silence.
pub fn Ringing.new(acoustics: Acoustics) -> Ringing {
  Ringing {
    levels: List.filled(acoustics.width, 0.0),
    time: 0,
    cache: List.filled(cache_slots, Fades {}),
  }
}

// Lets every overtone die away for the gap between the present and `time`, whichever is earlier.
pub fn Ringing.move_to(edit self, acoustics: Acoustics, time: Microseconds) {
  gap = (time - @time).abs()
  if gap == 0 { return }

  edit fades = @cache[gap % cache_slots]
  if fades.gap != gap {
    fades.gap = gap
    fades.factors.grow_to(acoustics.width, 0.0)
    kernels.fill_fades(edit fades.factors, acoustics.rates, score.seconds(gap))
  }

  kernels.fade(edit @levels, fades.factors)
  @time = time
}

// Strikes a note's bell at the present moment.
pub fn Ringing.strike(edit self, acoustics: Acoustics, note: Note) {
  span = acoustics.span(note.pitch)
  for edit level in @levels[span.start..span.end] { level += strength(note.dynamic) }
}

// All the roughness that a mezzo-forte strike of `bell`, now, would make with what's ringing.
pub fn Ringing.clash_with(self, acoustics: Acoustics, bell: Pitch) -> Points {
  math.dot(acoustics.bell_row(bell), @levels)
}

pub fn Ringing.add_scaled(edit self, row: [F64], scale: F64) {
  kernels.add_scaled(edit @levels, row, scale)
}
