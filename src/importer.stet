// Makes a score from a MusicXML piece.
import ./instrument { Instrument }
import ./musicxml { Measure }
import ./playback
import ./player { Player }
import ./printout { Printout }
import ./repeats
import ./score_file

pub data Imported {
  score: Text,
  warnings: List<Text>,  // one for each written measure from which something is left out
}

pub fn convert(piece: [u8], player: Player, instrument: Instrument) -> Imported {
  // The command accepts any score that it has imported, with the same bells.
  claim if succeeds { score_file.parse(result.score, instrument) succeeds }

  measures = musicxml.parse(piece)
  route = repeats.play_out(measures) catch e {
    // A mistake inside a measure is named before one in the repeats.
    check_each(measures, player)
    fail e
  }

  printout = Printout(player.reach_lines, measures, playback.work_out(measures, route, player))

  // The score's own reader decides, so whatever is imported can be read.
  _ = score_file.parse(printout.text, instrument) catch e { fail printout.trace(e) }
  Imported { score: printout.text, warnings: measures.filter_map(warning) }
}

// Judges the measures as if they were played straight through.
fn check_each(measures: [Measure], player: Player) {
  _ = playback.work_out(measures, repeats.straight_through(measures), player)
}

fn warning(measure: Measure) -> Text? {
  if measure.left_out.is_empty() { return none }
  "measure {measure.name}: left out {measure.left_out.map(kind => kind.words).join(", ")}"
}
