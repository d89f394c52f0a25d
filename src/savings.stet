// What a change would take off the total roughness, from the first bar until the last bell is
// silent.
//
// The total is a sum over pairs of strikes. So a change affects only the pairs that its note is in,
// and a set of changes saves the sum of their savings, less the overlap of each two of them.
import parallel
import ./acoustics { Acoustics, strength }
import ./packs { Pack }
import ./performance { Performance }
import ./pitch { Pitch, octave }
import ./ringing { Ringing }
import ./score { Microseconds, Note, Score, Span }
import ./spectrum { Points }
import ./sweep
import ./voicing { Change }

// The roughness that a mezzo-forte strike in a note's place would make with all the other notes, on
// the note's own bell and on those an octave to either side.
pub data Exposure { below: Points = 0.0, written: Points = 0.0, above: Points = 0.0 }

// One for each note. A melody note's isn't worked out, since it never changes.
pub fn exposures(acoustics: Acoustics, score: Score) -> List<Exposure> {
  parallel.map(sweep.passages(score), passage => exposures_in(acoustics, score, passage)).flatten()
}

simd fn exposures_in(acoustics: Acoustics, score: Score, passage: Span) -> List<Exposure> {
  first = score.notes_in(passage.start).start
  var found = List.filled(score.notes_in(passage.end - 1).end - first, Exposure {})
  var ringing = Ringing(acoustics)
  _ = sweep.forward(
    acoustics,
    Performance { score },
    passage,
    edit ringing,
    (i, written, clash) => {
      if not score.notes[i].is_melody {
        found[i - first].add(acoustics, score.notes[i], written, clash)
      }
    },
  )

  sweep.backward(acoustics, score, passage, edit ringing, name_bells, (i, clash) => {
    note = score.notes[i]
    if not note.is_melody {
      found[i - first].add(acoustics, note, clash(note.pitch), clash)
    }
  })

  found
}

inline fn Exposure.add(
  edit self,
  acoustics: Acoustics,
  note: Note,
  written: Points,
  clash: fn(Pitch) -> Points,
) {
  @written += written
  if Pitch.of(Int(note.pitch) - octave) is some(bell) and acoustics.has(bell) {
    @below += clash(bell)
  }

  if Pitch.of(Int(note.pitch) + octave) is some(bell) and acoustics.has(bell) {
    @above += clash(bell)
  }
}

// Names the keys that a note's exposure is about.
inline fn name_bells(note: Note, name: fn(Pitch)) {
  if note.is_melody { return }
  for step in [0, -octave, octave] {
    if Pitch.of(Int(note.pitch) + step) is some(bell) { name(bell) }
  }
}

// What `change` saves if it's the only one. It's negative if the change makes things worse.
pub fn saving(acoustics: Acoustics, note: Note, exposure: Exposure, change: Change) -> Points {
  require not note.is_melody

  before = acoustics.cost(note.pitch, note.dynamic, exposure.written)
  changed = voicing.apply(note, change) else return before
  clash = match Int(changed.pitch) - note.pitch {
    0 => exposure.written
    12 => exposure.above
    -12 => exposure.below
    else => panic("a shift is by an octave")
  }

  before - acoustics.cost(changed.pitch, changed.dynamic, clash)
}

// A change as the ear has it: some strength is taken from one bell, and some may be given to
// another.
pub data Swap { onset: Microseconds, taken: F64, given: F64, from: Pitch, to: Pitch }

pub fn Swap.new(note: Note, change: Change) -> Swap {
  whole = strength(note.dynamic)
  (taken, given, to) = match change {
    :soften(dynamic) => (whole - strength(dynamic), 0.0, note.pitch)
    :shift(key) => (whole, whole, key)
    :omit => (whole, 0.0, note.pitch)
  }

  Swap { onset: note.onset, taken, given, from: note.pitch, to }
}

// How much less two changes save together than apart. It's negative if they help each other.
pub inline fn overlap(acoustics: Acoustics, a: Swap, b: Swap) -> Points {
  (earlier, later) = if a.onset <= b.onset { (a, b) } else { (b, a) }
  gap = later.onset - earlier.onset
  var sum = add_relief(packs.zeros, acoustics, earlier.from, earlier.taken, later, gap)
  if earlier.given > 0.0 {
    sum = add_relief(sum, acoustics, earlier.to, -earlier.given, later, gap)
  }

  packs.total(sum)
}

// Adds what a swap takes off the roughness that it makes with a strike of `bell`, `gap` before it.
inline fn add_relief(
  start: Pack,
  acoustics: Acoustics,
  bell: Pitch,
  scale: F64,
  swap: Swap,
  gap: Int,
) -> Pack {
  span = acoustics.span(bell)
  (from, to) = (acoustics.bell_row(swap.from), acoustics.bell_row(swap.to))
  (taken, given) = (scale * swap.taken, -scale * swap.given)
  var sum = start
  for p in span.start..span.end {
    if gap > acoustics.lives[p] { break }
    weights = packs.scale_add(to[p], given, packs.scale(from[p], taken))
    sum = packs.mul_add(weights, packs.fades(acoustics.groups()[p].rates, gap), sum)
  }

  sum
}
