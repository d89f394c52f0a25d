// Follows a piece's marks from one measure to the next, in written order.
import ./fraction { Fraction }
import ./musicxml { Mark, Measure }
import ./score { Tempo }

// What's in force at a barline.
pub type Marks {
  tempo: Tempo? = none,
  // Those at the very end of the last measure, which is the same moment as the start of the next.
  carried: List<Mark> = [],
}

pub fn Marks.new() -> Marks { Marks {} }

// How a measure is played, each time.
pub data Playing { tempo: Tempo }

pub fn Marks.follow(edit self, measure: Measure) -> Playing {
  var marks = replace(edit @carried, [])
  for mark in measure.marks {
    if mark.at.is_below(measure.length) or mark.at.sign() == 0 {
      marks.push(mark)
    } else {
      @carried.push(Mark { ..mark, at: Fraction(0) })
    }
  }

  marks.sort_with((a, b) => a.at.is_below(b.at))
  Playing { tempo: @follow_tempo(measure, marks) }
}

fn Marks.follow_tempo(edit self, measure: Measure, marks: [Mark]) -> Tempo {
  for mark in marks {
    :tempo(tempo) = mark.setting
    if mark.at.sign() == 0 {
      @tempo = tempo
    } else if @tempo is some(current) and current != tempo {
      fail measure.mistake(mark.line, "the tempo changes inside the measure")
    }
  }

  @tempo else fail measure.mistake(measure.line, "the first measure has to start with a tempo")
}
