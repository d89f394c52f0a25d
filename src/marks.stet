// Follows a piece's marks from one measure to the next.
import ./fraction { Fraction }
import ./musicxml { Mark, Measure }
import ./score { Dynamic, Span, Tempo }
import ./sections { Section }

// How a measure is played, each time.
pub type Playing {
  pub readonly tempo: Tempo,
  dynamics: List<Dynamic?>,  // one for each note, unless its staff is illegible
}

// The dynamic of one of the measure's notes. It fails if the note's staff is illegible.
pub fn Playing.dynamic_of(self, measure: Measure, note: Size) -> Dynamic {
  _ = measure.notes[note].staff.number() catch e { fail measure.mistake(e.line, e.message) }
  @dynamics[note] else panic("its staff has a number")
}

// Calls `visit` with each measure's index and how it's played, in written order.
pub fn follow<E>(measures: [Measure], sections: [Section], visit: fn(Size, Playing) fails E) {
  var marks = Marks {}, last_tempo: Tempo? = none
  for section in sections {
    marks.follow_all(measures, section.body, edit last_tempo, visit)

    // Every ending starts from the marks before the first. The piece goes on from the last pass.
    var after_last_pass: Marks? = none
    for ending in section.endings {
      var own = copy marks
      own.follow_all(measures, ending.measures, edit last_tempo, visit)
      if ending.numbers.has(section.passes) { after_last_pass = own }
    }

    if take after_last_pass is some(after) { marks = after }
  }
}

// What's in force at a barline.
type Marks {
  tempo: Tempo? = none,
  dynamic: Dynamic = :mf,  // staff 1's
  // Those that other staves have been given since then.
  own_dynamics: Map<Int, Dynamic> = Map(),
  // Those at the very end of the last measure, which is the same moment as the start of the next.
  carried: List<Mark> = [],
}

// `last_tempo` is that of the measure that's written just before the next.
fn Marks.follow_all<E>(
  edit self,
  measures: [Measure],
  span: Span,
  edit last_tempo: Tempo?,
  visit: fn(Size, Playing) fails E,
) {
  for at in span.start..span.end {
    // If the piece opens with an ending, the marks from before it have no tempo.
    @tempo = @tempo else last_tempo
    playing = @follow(measures[at])
    last_tempo = playing.tempo
    visit(at, playing)
  }
}

fn Marks.follow(edit self, measure: Measure) -> Playing {
  var marks = replace(edit @carried, [])
  for mark in measure.marks {
    if mark.at.is_below(measure.length) or mark.at.sign() == 0 {
      marks.push(mark)
    } else {
      @carried.push(Mark { ..mark, at: Fraction(0) })
    }
  }

  // Staff 1's dynamic goes first at any moment, so that another staff's own wins.
  marks.sort_by(mark => mark.setting is not :dynamic(_, 1))
  marks.sort_with((a, b) => a.at.is_below(b.at))
  Playing { tempo: @follow_tempo(measure, marks), dynamics: @follow_dynamics(measure, marks) }
}

fn Marks.follow_tempo(edit self, measure: Measure, marks: [Mark]) -> Tempo {
  for mark in marks {
    :tempo(tempo) = mark.setting else continue
    if mark.at.sign() == 0 {
      @tempo = tempo
    } else if @tempo is some(current) and current != tempo {
      fail measure.mistake(mark.line, "the tempo changes inside the measure")
    }
  }

  @tempo else fail measure.mistake(measure.line, "the first measure has to start with a tempo")
}

fn Marks.follow_dynamics(edit self, measure: Measure, marks: [Mark]) -> List<Dynamic?> {
  notes = measure.notes[..]
  var by_onset = List.filled_by(notes.size, i => Size(i))
  by_onset.sort_with((a, b) => notes[a].onset.is_below(notes[b].onset))

  var dynamics: List<Dynamic?> = List.filled(notes.size, none), next: Size = 0
  for i in by_onset {
    while next < marks.size and not notes[i].onset.is_below(marks[next].at) {
      @set_dynamic(marks[next])
      next += 1
    }

    if notes[i].staff is :numbered(staff) { dynamics[i] = @own_dynamics.get(staff) else @dynamic }
  }

  for mark in marks[next..] { @set_dynamic(mark) }
  dynamics
}

fn Marks.set_dynamic(edit self, mark: Mark) {
  match mark.setting {
    :dynamic(dynamic, 1) => (@dynamic, @own_dynamics) = (dynamic, Map())
    :dynamic(dynamic, staff) => @own_dynamics[staff] = dynamic
    :tempo(_) => {}
  }
}
