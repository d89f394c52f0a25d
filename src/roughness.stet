// Measures the roughness that's heard in each bar.
//
// Call the roughness that the bells would go on to make, if nothing more were struck, pending. A
// bar's roughness is what was pending as it began, plus what its strikes add, less what's pending
// as it ends. So a strike takes one pass over a row, and only a barline visits every pair.
import math
import parallel
import ./acoustics { Acoustics, noticeable }
import ./kernels { Lanes, lane_count }
import ./ringing { Ringing }
import ./score { Bar, Score }
import ./spectrum { Points }

pub data Roughness {
  by_bar: List<Points>,
  ring_out: Points,  // what's heard after the last bar
}

pub fn Roughness.total(self) -> Points { math.sum(@by_bar) + @ring_out }

// The indexes of up to `count` bars, with the roughest first.
pub fn Roughness.roughest_bars(self, count: Int) -> List<Size> {
  var bars = List<Size>()
  for bar, points in @by_bar {
    if points >= noticeable { bars.push(bar) }
  }

  bars.sort_by(bar => -@by_bar[bar])
  bars.truncate(count)
  bars
}

// Enough to keep the cores busy, without holding a long piece's every barline in memory.
const bars_at_once = 32 * lane_count

pub fn measure(acoustics: Acoustics, score: Score) -> Roughness {
  var ringing = Ringing(acoustics), by_bar = List<Points>(), pending = 0.0
  for bars in score.bars.chunks(bars_at_once) {
    // Each bar has a lane in one of these, for the levels at its end.
    silence = List.filled(acoustics.width(), [0.0; lane_count])
    var barlines = List.filled(bars.size.ceil_div(lane_count), silence), added = List<Points>()
    for i, bar in bars {
      added.push(play(edit ringing, acoustics, score, bar))
      store_lane(edit barlines[i / lane_count], i % lane_count, ringing.flat_levels())
    }

    pending_at_ends = parallel.map(barlines, levels => kernels.sum_pairs(acoustics.weights, levels))
    for i in 0..bars.size {
      pending_at_end = pending_at_ends[i / lane_count][i % lane_count]

      // Rounding can leave the difference for a silent bar a hair below 0.
      by_bar.push(max(pending + added[i] - pending_at_end, 0.0))
      pending = pending_at_end
    }
  }

  Roughness { by_bar, ring_out: pending }
}

// Plays to the end of a bar, and returns what its strikes add to the pending roughness.
fn play(edit ringing: Ringing, acoustics: Acoustics, score: Score, bar: Bar) -> Points {
  var added = 0.0
  for note in score.notes_between(bar.start, bar.end) {
    ringing.move_to(acoustics, note.onset)
    added += acoustics.cost(note.pitch, note.dynamic, ringing.clash_with(acoustics, note.pitch))
    ringing.strike(acoustics, note)
  }

  ringing.move_to(acoustics, bar.end)
  added
}

fn store_lane(edit rows: [Lanes], lane: Int, levels: [F64]) {
  for i, level in levels { rows[i][lane] = level }
}
