// Prints an imported piece as a score, and remembers where in the piece each line came from.
import ./lines { Mistake }
import ./musicxml { Measure }
import ./pitch
import ./playback { Playback, Rendition }

pub type Printout {
  pub readonly text: Text,
  measures: [Measure],
  playback: Playback,
  // Where each bar starts in the text. That line is the bar's own, and one follows for each strike.
  bar_lines: List<Int>,
}

// `opening` is the lines that come before the first bar.
pub fn Printout.new(opening: Str, measures: [Measure], take playback: Playback) -> Printout {
  printed = playback.renditions.map(each => print(each, measures[each.measure]))
  var text: Text = opening, bar_lines = List<Int>(), next_line = opening.count("\n") + 1
  bar_lines.reserve_exact(playback.bars.size)
  for bar, rendition in playback.bars {
    text.add("bar {bar + 1} {printed[rendition]}")
    bar_lines.push(next_line)
    next_line += 1 + playback.renditions[rendition].strikes.size
  }

  Printout { text, measures, playback, bar_lines }
}

// All of a bar that comes after its number.
fn print(rendition: Rendition, measure: Measure) -> Text {
  (beats, tempo) = (trimmed(rendition.beats), trimmed(rendition.tempo))
  var text = "beats {beats} tempo {tempo} measure {measure.name}\n"
  for strike in rendition.strikes {
    bell = pitch.name(strike.pitch, strike.spelling)
    text.add("{trimmed(strike.beat)} {bell} {strike.dynamic.name} {strike.limb}")
    text.add(if strike.is_melody { " melody\n" } else { "\n" })
  }

  text
}

fn trimmed<D: Decimal>(number: D) -> Text { number.text().without_trailing_zeros() }

// Turns a mistake in the printed score into one in the piece.
pub fn Printout.trace(self, mistake: Mistake) -> Mistake {
  line = mistake.line else return mistake
  bar = @bar_lines.find_last_where(first => first <= line)
    else panic("the opening was checked as the player's file was read")
  rendition = @playback.renditions[@playback.bars[bar]]
  (measure, nth) = (@measures[rendition.measure], line - @bar_lines[bar])
  source = if nth == 0 { measure.line } else { rendition.strikes[nth - 1].line }
  measure.mistake(source, mistake.message)
}
