// The command: reads the two files, prints the report, and may save a revised score.
import cli
import io
import system
import ./acoustics { Acoustics }
import ./advice
import ./candidates { Kind }
import ./instrument
import ./lines { Mistake }
import ./performance { Performance }
import ./report
import ./rewrite
import ./roughness
import ./score_file

// Finds the muddy moments in a carillon arrangement, and proposes gentler voicings.
data Options {
  bells: cli.File,     // each bell's measured overtones and decay times
  score: cli.File,     // the arrangement, and the player's reach
  bars: BarCount = 5,  // how many of the roughest bars to chart
  changes: Size = 10,  // the most changes to suggest
  only: List<Kind>,    // suggest only this kind of change
  out: cli.File?,      // save a copy of the score with every suggestion taken
}

type BarCount = Int where it >= 1

Options is cli.Cli { bells as "BELLS", score as "SCORE" }

const clashes_per_bar = 3

data InvalidFile { message: Text }
data OutputIsInput {}

fn invalid_file(file: cli.File, mistake: Mistake) -> InvalidFile {
  place = if mistake.line is some(line) { "{file.text()}:{line}" } else { "{file.text()}" }
  InvalidFile { message: "{place}: {mistake.message}" }
}

fn check_output(options: Options) {
  out = options.out else return
  is_input = io.is_same_file(out.path(), options.bells.path())
    or io.is_same_file(out.path(), options.score.path())
  if is_input { fail OutputIsInput {} }
}

fn run(options: Options) {
  check_output(options)
  bells_text = io.read_text(options.bells.path())
  score_text = io.read_text(options.score.path())
  instrument = instrument.parse(bells_text) catch e { fail invalid_file(options.bells, e) }
  score = score_file.parse(score_text, instrument) catch e { fail invalid_file(options.score, e) }

  acoustics = Acoustics(instrument)
  kinds: [Kind] = if options.only.is_empty() { Kind.all } else { options.only }
  var (found, added) =
    candidates.find(acoustics, score, kinds, advice.candidates_needed(options.changes))
  measured =
    roughness.survey(acoustics, score, added, min(options.bars, score.bars.size), clashes_per_bar)
  advice = advice.advise(instrument, acoustics, score, edit found, options.changes)
  if options.out is some(out) {
    io.save_or_print(out.path(), add => add(rewrite.apply(score_text, advice.revision)))
  }

  played = Performance { score, changes: advice.revision.changes }
  left = roughness.added_after_changes(acoustics, played, added)
  revised = roughness.revise(acoustics, played, left, measured.roughest)
  sections = [
    report.summary(score, measured),
    report.chart(score, measured, revised),
    report.culprits(instrument, score, measured),
    report.suggestions(score, advice),
    report.outcome(advice, measured, revised),
  ]

  for i, section in sections {
    if section.is_empty() { continue }
    if i > 0 { io.write_stdout("\n") }
    io.write_stdout(section)
  }
}

fn main() -> u8 {
  options = cli.read<Options>("clash") catch e { return cli.report(e) }
  run(options) catch failure {
    return match failure {
      InvalidFile(e) => io.report(1, "clash: {system.unquoted_line(e.message)}")
      OutputIsInput(_) => cli.report(cli.invalid("clash", "--out is one of the inputs"))
      io.Error(e) => io.report(2, "clash: {e}")
    }
  }

  0
}
