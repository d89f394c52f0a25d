// What the report is aimed at: the whole piece, or the passage that --from and --to name.
//
// A note in a passage isn't heard before it. So what a change takes off the passage is what it
// takes off the whole piece, less what it takes off beyond the passage's end. That last part
// depends only on the levels that the change leaves ringing at the end.
import parallel
import ./acoustics { Acoustics, memory_of, strength }
import ./overlaps { Swap }
import ./packs { Pack }
import ./pitch { Pitch }
import ./score { Note, Score, Span }
import ./spectrum { Group, Points }

pub type Focus {
  pub readonly bars: Span,
  // Its times.
  pub readonly start: Int,
  pub readonly end: Int,
  // By group, what an overtone that's at level 1 at the end would go on to make, with all that's
  // ringing then or is struck later.
  exposures: List<Pack>,
}

pub data InvalidPassage { message: Text }

// The passage that --from and --to name, or the whole piece if neither is given.
pub fn find(acoustics: Acoustics, score: Score, from: Int?, to: Int?) -> Focus {
  // A passage's bars have the numbers that were asked for, and its times are their barlines.
  claim if succeeds and (from is not none or to is not none) {
    is_numbered(score, result.bars, from, to)
      and result.start == score.bars[result.bars.start].start
      and result.end == score.bars[result.bars.end - 1].end
  }

  if from is none and to is none { return whole_piece(score) }
  start = if from is some(number) { index_of(score, number) } else { 0 }
  end = if to is some(number) { index_of(score, number) + 1 } else { score.bars.size }
  if start >= end { fail InvalidPassage { message: "--from is after --to" } }
  passage(acoustics, score, Span { start, end })
}

// A number that's left out means the first bar or the last.
pub spec fn is_numbered(score: Score, bars: Span, from: Int?, to: Int?) -> Bool {
  bars.start < bars.end <= score.bars.size
    and (if from is none { bars.start == 0 } else { score.bars[bars.start].number == from })
    and (if to is none {
      bars.end == score.bars.size
    } else {
      score.bars[bars.end - 1].number == to
    })
}

fn index_of(score: Score, number: Int) -> Size {
  claim if succeeds {
    result < score.bars.size and score.bars[result].number == number
  }

  score.bars.find_where(bar => bar.number == number)
    else fail InvalidPassage { message: "the score has no bar {number}" }
}

// The whole piece takes in the bells' ringing after its last bar, so there's nothing beyond it.
const endless = Int.max_value()

pub fn whole_piece(score: Score) -> Focus {
  Focus { bars: Span { end: score.bars.size }, start: 0, end: endless, exposures: [] }
}

pub fn passage(acoustics: Acoustics, score: Score, bars: Span) -> Focus {
  require bars.start < bars.end <= score.bars.size
  claim result.bars == bars
  claim result.start == score.bars[bars.start].start and result.end == score.bars[bars.end - 1].end

  (start, end) = (score.bars[bars.start].start, score.bars[bars.end - 1].end)
  count = score.notes_of(bars).end
  levels = levels_at(acoustics, score.notes[..count], end)
  exposures = parallel.filled_by(
    pitch.count,
    key => exposures_of(acoustics, key, levels, score.notes[count..], end),
  )
  Focus { bars, start, end, exposures: exposures.flatten() }
}

// By group, what's ringing at `time`, which is after all of the notes.
simd fn levels_at(acoustics: Acoustics, notes: [Note], time: Int) -> List<Pack> {
  var levels = List.filled(acoustics.groups().size, packs.zeros)
  for note in notes {
    (span, age) = (acoustics.span(note.pitch), time - note.onset)
    for p in span.start..span.end {
      if age > memory_of(acoustics.lives[p]) { break }
      fades = packs.fades(acoustics.groups()[p].rates, age)
      levels[p] = packs.scale_add(fades, strength(note.dynamic), levels[p])
    }
  }

  levels
}

// One for each of a bell's groups.
simd fn exposures_of(
  acoustics: Acoustics,
  key: Int,
  levels: [Pack],
  later: [Note],
  time: Int,
) -> List<Pack> {
  span = acoustics.spectrum.spans[key]
  var exposures = List<Pack>()
  for p in span.start..span.end {
    (group, floor) = (acoustics.groups()[p], acoustics.floor(Pitch(key)))
    var sum = packs.zeros
    for q, ringing in levels {
      if acoustics.spectrum.ceiling(p, q) + packs.largest(ringing).log2() < floor { continue }
      sum = packs.add(sum, meet(group, acoustics.groups()[q], ringing))
    }

    for note in later {
      if note.onset - time > memory_of(acoustics.lives[p]) { break }
      fades = packs.scale(packs.fades(group.rates, note.onset - time), strength(note.dynamic))
      sum = packs.mul_add(acoustics.bell_row(note.pitch)[p], fades, sum)
    }

    exposures.push(sum)
  }

  exposures
}

// What each overtone of a group, at level 1, goes on to make with another group at these levels.
inline fn meet(group: Group, other: Group, levels: Pack) -> Pack {
  var sum = packs.zeros
  for j in 0..packs.size {
    sum = packs.scale_add(group.weights_with(other, j), levels[j], sum)
  }

  sum
}

// Whether a note is struck in it.
pub inline fn Focus.has(self, note: Note) -> Bool { @start <= note.onset < @end }

pub inline fn Focus.is_whole_piece(self) -> Bool { @end == endless }

// Whether a change can be heard after the end. Here and below, its note has to be in the focus.
pub inline fn Focus.is_outlasted_by(self, acoustics: Acoustics, swap: Swap) -> Bool {
  not @is_whole_piece()
    and @end - swap.onset <= max(acoustics.life_of(swap.from), acoustics.life_of(swap.to))
}

// What a change takes off the roughness after the end, if it's the only one.
pub inline fn Focus.saving_beyond(self, acoustics: Acoustics, swap: Swap) -> Points {
  if not @is_outlasted_by(acoustics, swap) { return 0.0 }

  // The exposures count the note as written among what's ringing, and its own overlap mends that.
  age = @end - swap.onset
  swap.taken() * @exposure(acoustics, swap.from, age)
    - swap.given() * @exposure(acoustics, swap.to, age)
    - @pending_overlap(acoustics, swap, swap) / 2.0
}

// The part of two changes' overlap that comes after the end.
pub inline fn Focus.overlap_beyond(self, acoustics: Acoustics, a: Swap, b: Swap) -> Points {
  is_heard = @is_outlasted_by(acoustics, a) and @is_outlasted_by(acoustics, b)
  if is_heard { @pending_overlap(acoustics, a, b) } else { 0.0 }
}

// For a mezzo-forte strike that comes `age` before the end.
simd fn Focus.exposure(self, acoustics: Acoustics, bell: Pitch, age: Int) -> Points {
  span = acoustics.span(bell)
  var sum = packs.zeros
  for p in span.start..span.end {
    if age > acoustics.lives[p] { break }
    sum = packs.mul_add(@exposures[p], packs.fades(acoustics.groups()[p].rates, age), sum)
  }

  packs.total(sum)
}

simd fn Focus.pending_overlap(self, acoustics: Acoustics, a: Swap, b: Swap) -> Points {
  var sum = 0.0
  for (first, x) in [(a.from, a.taken()), (a.to, -a.given())] {
    for (second, y) in [(b.from, b.taken()), (b.to, -b.given())] {
      if x * y == 0.0 { continue }
      sum += x * y * pending(acoustics, first, @end - a.onset, second, @end - b.onset)
    }
  }

  sum
}

// What mezzo-forte strikes of two bells, of these ages, have yet to make together.
inline fn pending(acoustics: Acoustics, a: Pitch, a_age: Int, b: Pitch, b_age: Int) -> Points {
  (a_span, b_span) = (acoustics.span(a), acoustics.span(b))
  var sum = packs.zeros
  for p in a_span.start..a_span.end {
    if a_age > acoustics.lives[p] { break }
    first = acoustics.groups()[p]
    for q in b_span.start..b_span.end {
      if b_age > acoustics.lives[q] { break }
      second = acoustics.groups()[q]
      halvings = first.rates[first.slowest] * F64(a_age) + second.rates[second.slowest] * F64(b_age)
      if acoustics.spectrum.ceiling(p, q) - halvings < acoustics.floor(a) { continue }
      met = meet(first, second, packs.fades(second.rates, b_age))
      sum = packs.mul_add(met, packs.fades(first.rates, a_age), sum)
    }
  }

  packs.total(sum)
}
