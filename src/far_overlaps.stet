// Puts a ceiling on a change's overlaps with all the changes that there could be beyond a distance.
//
// An overlap is at most what the two notes make together as written, plus what they make together
// if both are shifted. And past a given distance, what two strikes make together falls off at least
// as fast as the slowest overtone. So it's enough to know how the strikes of each bell can pile up
// at that rate.
import ./acoustics { Acoustics, strength }
import ./packs
import ./pitch { octave }
import ./overlaps { Swap }
import ./score { Microseconds, Note }
import ./spectrum { Points }

type ByPitch = [F64; pitch.count]

// By pitch, the most that the accompaniment's strikes pile up to, looking forward or back in time.
pub type Crowding { written: ByPitch, shifted: ByPitch }

// Strikes are piled up this many at a time, as if they came at once.
const notes_at_once = 16

pub fn Crowding.new(acoustics: Acoustics, notes: [Note]) -> Crowding {
  slowest = acoustics.slowest_rate
  var written = [0.0; pitch.count], runs = notes.chunks(notes_at_once).list()
  pile_up(runs, slowest, false, edit written)
  runs.reverse()
  pile_up(runs, slowest, true, edit written)

  var shifted = [0.0; pitch.count]
  for key in 0..pitch.count {
    shifted[key] = (written.get(key - octave) else 0.0) + (written.get(key + octave) else 0.0)
  }

  Crowding { written, shifted }
}

simd fn pile_up(runs: [[Note]], rate: F64, is_backward: Bool, edit peaks: ByPitch) {
  var levels = [0.0; pitch.count], time = 0
  for run in runs {
    var struck = [0.0; pitch.count]
    for note in run {
      struck[note.pitch] += strength(note.dynamic) * F64(Int(not note.is_melody))
    }

    (first, last) = (run[0].onset, run[run.size - 1].onset)
    (near, far) = if is_backward { (last, first) } else { (first, last) }
    at_near = (-rate * F64((near - time).abs())).exp2()
    at_far = (-rate * F64((far - time).abs())).exp2()
    for key in 0..pitch.count {
      peak = levels[key].mul_add(at_near, struck[key])
      peaks[key] = if peak > peaks[key] { peak } else { peaks[key] }
      levels[key] = levels[key].mul_add(at_far, struck[key] + packs.silence)
    }

    time = far
  }
}

// By pitch, the most that a mezzo-forte strike makes with the far accompaniment.
pub type Ceilings { written: ByPitch, shifted: ByPitch }

// Nothing is further off than the horizon.
pub const nothing_left = Ceilings { written: [0.0; pitch.count], shifted: [0.0; pitch.count] }

pub fn Crowding.beyond(self, acoustics: Acoustics, distance: Microseconds) -> Ceilings {
  Ceilings {
    written: most_beyond(acoustics, @written, distance),
    shifted: most_beyond(acoustics, @shifted, distance),
  }
}

simd fn most_beyond(acoustics: Acoustics, peaks: ByPitch, distance: Microseconds) -> ByPitch {
  var sums = [packs.zeros; pitch.count]
  for earlier in acoustics.spectrum.bells {
    span = acoustics.span(earlier)
    for p in span.start..span.end {
      if distance > acoustics.lives[p] { break }
      fades = packs.fades(acoustics.groups()[p].rates, distance)
      for later in acoustics.spectrum.bells {
        weights = packs.mul_add(acoustics.bell_row(later)[p], fades, packs.zeros)
        sums[later] = packs.scale_add(weights, peaks[earlier], sums[later])
        sums[earlier] = packs.scale_add(weights, peaks[later], sums[earlier])
      }
    }
  }

  var most = [0.0; pitch.count]
  for key in 0..pitch.count { most[key] = packs.total(sums[key]) }
  most
}

pub inline fn Ceilings.of(self, swap: Swap) -> Points {
  swap.taken() * @written[swap.from] + swap.given() * @shifted[swap.to]
}
