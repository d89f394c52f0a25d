// Measures the roughness that's heard in each bar.
//
// Call the roughness that the bells would go on to make, if nothing more were struck, pending. A
// bar's roughness is what was pending as it began, plus what its strikes add, less what's pending
// as it ends. So a strike takes one pass over a row, and only a barline visits every pair.
import math
import parallel
import ./acoustics { Acoustics, noticeable }
import ./barlines { Batch }
import ./blame { Clash, Inquiry }
import ./focus { Focus }
import ./performance { Performance }
import ./ringing { Ringing }
import ./score { Score, Span }
import ./spectrum { Points }
import ./sweep { Added }

pub data Reading {
  bar: Size,  // an index into the score's bars
  points: Points,
  pending_at_end: Points = 0.0,
  clashes: List<Clash> = [],  // worst first
}

pub data Roughness {
  total: Points,     // in the focus
  ring_out: Points,  // what's pending as the last of its bars ends
  roughest: List<Reading>,
}

// Finds up to `count` of the roughest bars in the focus, and up to `clash_count` clashes in each.
pub fn survey(
  acoustics: Acoustics,
  score: Score,
  focus: Focus,
  added: [Added],
  count: Size,
  clash_count: Size,
) -> Roughness {
  written = performance.as_written(score)
  var (total, readings) = measure_focus(
    acoustics,
    written,
    focus,
    added,
    Options { clash_count },
    () => contenders(acoustics, score, added, count),
  )
  ring_out = readings[readings.size - 1].pending_at_end
  keep_roughest(edit readings, count)
  Roughness { total, ring_out, roughest: readings }
}

// Returns all the roughness in the focus, and some readings, in order. A passage's total takes a
// reading of each of its bars. The whole piece's takes none, so only the bars that are `wanted` get
// one.
fn measure_focus(
  acoustics: Acoustics,
  performance: Performance,
  focus: Focus,
  added: [Added],
  options: Options,
  wanted: fn() -> List<Size>,
) -> (Points, List<Reading>) {
  if focus.is_whole_piece() {
    return (total(added), measure(acoustics, performance, added, wanted(), options))
  }

  readings = measure(acoustics, performance, added, focus.bars.indexes(), options)
  (math.sum(readings.map(reading => reading.points)), readings)
}

// Leaves up to `count` readings, with the roughest first.
fn keep_roughest(edit readings: List<Reading>, count: Size) {
  readings.retain(reading => reading.points >= noticeable)
  readings.sort_by(reading => (-reading.points, reading.bar))
  readings.truncate(count)
}

// A first look at a bar may be out by this part of what a rough bar adds.
const roughly = 0.04

// Positive numbers are in the same order as their bits. Without the last 44 bits, that order is
// right to 1 part in 256, which is enough for a guess, and a radix sort has far fewer to go by.
const ignored_bits = 44

// The bars that could be among the roughest `count`, and the last bar, in order.
fn contenders(acoustics: Acoustics, score: Score, added: [Added], count: Size) -> List<Size> {
  require count > 0

  // A first look would rule out too few to be worth its time.
  var likely = List.filled_by(score.bars.size, bar => Size(bar))
  if count >= score.bars.size / 4 { return likely }

  // The bars whose strikes add the most set a standard for the rest.
  likely.sort_by_int(bar => -Int(added[bar].points.bits() >> ignored_bits))
  likely.truncate(2 * count + 4)
  tolerance = roughly * added[likely[count - 1]].points + noticeable / 100.0
  likely.sort()

  written = performance.as_written(score)
  var readings = measure(acoustics, written, added, likely, Options { tolerance })
  standard = standard_of(readings, count, tolerance)
  var ceilings = ceilings(acoustics, score, added), rest = List<Size>()
  for bar in likely { ceilings[bar] = 0.0 }
  for bar, ceiling in ceilings {
    if ceiling >= standard { rest.push(bar) }
  }

  readings.append(measure(acoustics, written, added, rest, Options { tolerance }))
  least = standard_of(readings, count, tolerance) - tolerance
  var found = readings.filter(reading => reading.points >= least).map(reading => reading.bar)
  found.push_unique(score.bars.size - 1)
  found.sorted()
}

// No bar is charted unless it has this much, given readings that may be out by `tolerance`.
fn standard_of(readings: [Reading], count: Size, tolerance: Points) -> Points {
  max(
    readings.map(reading => reading.points).sorted()[readings.size - count] - tolerance,
    noticeable,
  )
}

// Far more than rounding could add to a bar.
const margin = 1.000_001

// For each bar, the most that could be heard in it. No pair fades more slowly than two of the
// slowest overtones would.
fn ceilings(acoustics: Acoustics, score: Score, added: [Added]) -> List<Points> {
  var pending = 0.0
  List.filled_by(added.size, index => {
    bar = score.bars[index]
    ceiling = (pending + added[index].points) * margin
    halvings = 2.0 * acoustics.slowest_rate * F64(bar.end - bar.start)
    pending = pending * (-halvings).exp2() + added[index].left_over
    ceiling
  })
}

pub data Options {
  // The most clashes to name in each bar.
  clash_count: Size = 0,
  // How far out a bar's points may be.
  tolerance: Points = 0.0,
}

// `bars` holds indexes into the score's, in order.
pub fn measure(
  acoustics: Acoustics,
  performance: Performance,
  added: [Added],
  bars: [Size],
  options: Options = Options {},
) -> List<Reading> {
  var readings = List<Reading>()
  batches = barlines.batches(acoustics, performance.score, bars)
  for found in take parallel.map(
    batches,
    batch => read_batch(acoustics, performance, added, batch, options),
  ) {
    readings.append(found)
  }

  readings
}

fn read_batch(
  acoustics: Acoustics,
  performance: Performance,
  added: [Added],
  batch: Batch,
  options: Options,
) -> List<Reading> {
  bells = batch.bells(acoustics, performance)
  var inquiry = if options.clash_count > 0 {
    Inquiry(acoustics, batch, bells, options.clash_count)
  } else {
    none
  }

  pending = barlines.pending(
    acoustics,
    bells,
    batch.times.size,
    options.tolerance,
    (a, b, between) => {
      if edit inquiry is some(open) { open.consider(a, b, between) }
    },
  )

  // Rounding can leave the difference for a silent bar a hair below 0.
  var readings = batch.bars.map(((bar, barline)) => Reading {
    bar,
    points: max(pending[barline] + added[bar].points - pending[barline + 1], 0.0),
    pending_at_end: pending[barline + 1],
  })

  if inquiry is some(closed) {
    for i, clashes in take closed.clashes() { readings[i].clashes = clashes }
  }

  readings
}

// From the first strike until the bells are silent.
pub fn total(added: [Added]) -> Points { math.sum(added.map(bar => bar.points)) }

// What each bar's strikes add, given what they add as they're `written`. Only the segments that a
// change can be heard in are swept again.
pub fn added_after_changes(
  acoustics: Acoustics,
  performance: Performance,
  written: [Added],
) -> List<Added> {
  score = performance.score
  parallel
    .map(sweep.segments(score), segment => {
      first = score.first_note_from(score.bars[segment.start].start - acoustics.memory)
      if performance.is_as_written(Span { start: first, end: score.notes_of(segment).end }) {
        return written[segment.start..segment.end].list()
      }

      var ringing = Ringing(acoustics)
      sweep.forward(acoustics, performance, segment, edit ringing, (_, _, _) => {})
    })
    .flatten()
}

// What's left of the roughness once the changes are taken.
pub data Revised {
  total: Points,
  charted: List<Points>,  // one for each of the roughest bars
}

pub fn revise(
  acoustics: Acoustics,
  performance: Performance,
  focus: Focus,
  added: [Added],
  roughest: [Reading],
) -> Revised {
  (total, readings) = measure_focus(
    acoustics,
    performance,
    focus,
    added,
    Options {},
    () => roughest.map(reading => reading.bar).sorted(),
  )
  var by_bar = List.filled(added.size, 0.0)
  for reading in readings { by_bar[reading.bar] = reading.points }

  Revised { total, charted: roughest.map(reading => by_bar[reading.bar]) }
}
