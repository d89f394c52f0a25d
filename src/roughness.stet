// Measures the roughness that's heard in each bar.
//
// Call the roughness that the bells would go on to make, if nothing more were struck, pending. A
// bar's roughness is what was pending as it began, plus what its strikes add, less what's pending
// as it ends. So a strike takes one pass over a row, and only a barline visits every pair.
import math
import parallel
import ./acoustics { Acoustics, noticeable }
import ./barlines { Batch, Series }
import ./blame { Clash, Inquiry }
import ./performance { Performance }
import ./ringing { Ringing }
import ./spectrum { Points }
import ./sweep

pub data Roughness {
  by_bar: List<Points>,
  clashes: List<List<Clash>>,  // by bar, worst first
  ring_out: Points,            // what's heard after the last bar
}

pub fn Roughness.total(self) -> Points { math.sum(@by_bar) + @ring_out }

// The indexes of up to `count` bars, with the roughest first.
pub fn Roughness.roughest_bars(self, count: Int) -> List<Size> {
  var bars = List<Size>()
  for bar, points in @by_bar {
    if points >= noticeable { bars.push(bar) }
  }

  bars.sort_by(bar => -@by_bar[bar])
  bars.truncate(count)
  bars
}

// Names up to `clash_count` clashes in each bar.
pub fn measure(
  acoustics: Acoustics,
  performance: Performance,
  added: [Points],
  clash_count: Size,
) -> Roughness {
  batches = barlines.batches(performance.score, List.filled_by(added.size, bar => bar))
  var found = parallel.map(batches, batch => examine(acoustics, performance, batch, clash_count))
  var by_bar = List<Points>(), clashes = List<List<Clash>>(), ring_out = 0.0
  for i, edit findings in found {
    clashes.append(findings.clashes.take())
    for (bar, barline) in batches[i].bars {
      ring_out = findings.pending[barline + 1]

      // Rounding can leave the difference for a silent bar a hair below 0.
      by_bar.push(max(findings.pending[barline] + added[bar] - ring_out, 0.0))
    }
  }

  Roughness { by_bar, clashes, ring_out }
}

type Findings { pending: Series, clashes: List<List<Clash>> }

fn examine(
  acoustics: Acoustics,
  performance: Performance,
  batch: Batch,
  clash_count: Size,
) -> Findings {
  bells = batch.bells(acoustics, performance)
  if clash_count == 0 {
    return Findings {
      pending: barlines.pending(acoustics, bells, batch.times.size, (_, _, _) => {}),
      clashes: [],
    }
  }

  var inquiry = Inquiry(acoustics, batch, bells, clash_count)
  pending = barlines.pending(
    acoustics,
    bells,
    batch.times.size,
    (a, b, between) => inquiry.consider(a, b, between),
  )
  Findings { pending, clashes: inquiry.clashes() }
}

// What each bar's strikes add to the pending roughness.
pub fn added_by_bar(acoustics: Acoustics, performance: Performance) -> List<Points> {
  parallel
    .map(sweep.passages(performance.score), passage => {
      var ringing = Ringing(acoustics)
      sweep.forward(acoustics, performance, passage, edit ringing, (_, _, _) => {})
    })
    .flatten()
}
