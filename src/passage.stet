// Finds the bars that --from and --to name.
import ./score { Score, Span }

pub data Invalid { message: Text }

// A number that's left out means the first bar or the last.
pub fn find(score: Score, from: Int?, to: Int?) -> Span {
  claim if succeeds {
    result.start < result.end <= score.bars.size
      and (if from is none { result.start == 0 } else { score.bars[result.start].number == from })
      and (if to is none {
        result.end == score.bars.size
      } else {
        score.bars[result.end - 1].number == to
      })
  }

  start = if from is some(number) { index_of(score, number) } else { 0 }
  end = if to is some(number) { index_of(score, number) + 1 } else { score.bars.size }
  if start >= end { fail Invalid { message: "--from is after --to" } }
  Span { start, end }
}

fn index_of(score: Score, number: Int) -> Size {
  claim if succeeds {
    result < score.bars.size and score.bars[result].number == number
  }

  score.bars.find_where(bar => bar.number == number)
    else fail Invalid { message: "the score has no bar {number}" }
}
