// The command: reads the two files, prints the report, and may save a revised score. Or else it
// imports a score.
import cli
import io
import parallel
import system
import ./acoustics { Acoustics }
import ./advice { Advice }
import ./candidates { Kind }
import ./focus { Focus, InvalidPassage }
import ./importer
import ./instrument { Instrument }
import ./lines { Mistake }
import ./pitch { Pitch }
import ./player
import ./report { Section }
import ./rewrite
import ./roughness { Roughness }
import ./score { Score }
import ./score_file
import ./sweep { Added }

// Finds the muddy moments in a carillon arrangement, and proposes gentler voicings.
data Options {
  bells: cli.File,   // each bell's measured overtones and decay times
  score: cli.File,   // the arrangement and the player's reach, or with --import, the player's file
  bars: BarCount?,   // how many of the roughest bars to chart (5 by default)
  changes: Size?,    // the most changes to suggest (10 by default)
  from: Int?,        // aim the report at the bars from this number on
  to: Int?,          // aim the report at the bars up to this number, and including it
  only: List<Kind>,  // suggest only this kind of change
  out: cli.File?,    // save a copy of the score with every suggestion taken, or the imported score
  piece: cli.File?,  // print a score made from this MusicXML file, and no report
}
  where piece is none
      or (bars is none and changes is none and from is none and to is none and only.is_empty()),
    "--import takes no other option but --out"

type BarCount = Int where it >= 1

Options is cli.Cli {
  bells as "BELLS", score as "SCORE", piece as "--import PIECE"
}

const default_bars = 5
const default_changes = 10
const clashes_per_bar = 3

data InvalidFile { message: Text }
data OutputIsInput {}

fn invalid_file(file: cli.File, mistake: Mistake) -> InvalidFile {
  place = if mistake.line is some(line) { "{file.text()}:{line}" } else { "{file.text()}" }
  InvalidFile { message: "{place}: {mistake.message}" }
}

fn check_output(options: Options) {
  out = options.out else return
  is_input = io.is_same_file(out.path(), options.bells.path())
    or io.is_same_file(out.path(), options.score.path())
    or (options.piece is some(piece) and io.is_same_file(out.path(), piece.path()))
  if is_input { fail OutputIsInput {} }
}

fn run(options: Options) {
  check_output(options)
  if options.piece is some(piece) { import_piece(options, piece) } else { find_clashes(options) }
}

fn import_piece(options: Options, piece: cli.File) {
  bells_text = io.read_text(options.bells.path())
  player_text = io.read_text(options.score.path())
  piece_bytes = io.read(piece.path())
  instrument = instrument.parse(bells_text) catch e { fail invalid_file(options.bells, e) }
  player = player.parse(player_text) catch e { fail invalid_file(options.score, e) }
  imported = importer.convert(piece_bytes, player, instrument) catch e {
    fail invalid_file(piece, e)
  }

  if options.out is some(out) {
    io.save_or_print(out.path(), add => add(imported.score))
  } else {
    io.write_stdout(imported.score)
  }

  for warning in imported.warnings {
    Log.line("clash: {system.unquoted_line("{piece.text()}: {warning}")}")
  }
}

fn find_clashes(options: Options) {
  bells_text = io.read_text(options.bells.path())
  var score_text = io.read_text(options.score.path())
  instrument = instrument.parse(bells_text) catch e { fail invalid_file(options.bells, e) }
  (score, acoustics) = parallel.both_complete(
    () => score_file.parse(score_text, instrument),
    () => Acoustics(instrument),
  ) catch e {
    fail invalid_file(options.score, e)
  }

  // Only a revised score needs the text again.
  if options.out is none { score_text = "" }

  focus = focus.find(acoustics, score, options.from, options.to)
  Findings { measured, culprits, advice, added } =
    take examine(instrument, acoustics, score, focus, options)
  played = advice.performance()
  ((suggestions, revised_text), revised) = parallel.both_complete(
    () => (
      report.suggestions(advice),
      if options.out is none { "" } else { rewrite.apply(score_text, advice.revision) },
    ),
    () => roughness.revise(acoustics, played, focus, added, measured.roughest),
  )

  if options.out is some(out) { io.save_or_print(out.path(), add => add(revised_text)) }
  print([
    report.summary(score, focus, measured),
    report.chart(score, measured, revised),
    culprits,
    suggestions,
    report.outcome(advice, focus, measured, revised),
  ])
}

type Findings {
  measured: Roughness,
  culprits: Section,
  advice: Advice,
  added: List<Added>,  // with the advice taken
}

// The suggestions are chosen one at a time, so the other cores measure the bars meanwhile.
fn examine(
  instrument: Instrument,
  acoustics: Acoustics,
  score: Score,
  focus: Focus,
  options: Options,
) -> Findings {
  // The advice is for this score and this instrument.
  claim result.advice.revision.notes == score.notes
  claim every key: Pitch {
    result.advice.revision.bells.has(key) == instrument.bells.has(key)
  }

  // No note is changed that's struck before the focus starts, or from its end on.
  claim every i, note in score.notes {
    result.advice.revision.changes[i] is none or focus.start <= note.onset < focus.end
  }

  kinds: [Kind] = if options.only.is_empty() { Kind.all } else { options.only }
  changes = options.changes else default_changes
  var (found, as_written) =
    candidates.find(acoustics, score, focus, kinds, advice.candidates_needed(changes))
  bar_count = min(options.bars else default_bars, score.bars.size)

  // It borrows the score, and so it can't be a result.
  var advised: Advice? = none
  (added, (measured, culprits)) = parallel.both_complete(
    () => {
      advice = advice.advise(instrument, acoustics, score, focus, edit found, changes)
      played = advice.performance()
      added = roughness.added_after_changes(acoustics, played, as_written)
      advised = advice
      added
    },
    () => {
      measured = roughness.survey(acoustics, score, focus, as_written, bar_count, clashes_per_bar)
      culprits = report.culprits(instrument, score, measured)
      (measured, culprits)
    },
  )

  Findings { measured, culprits, advice: advised else panic("both have finished"), added }
}

// Leaves a blank line between sections.
fn print(sections: [Section]) {
  for i, section in sections {
    if section.is_empty() { continue }
    if i > 0 { io.write_stdout("\n") }
    io.write_stdout(section)
  }
}

fn main() -> u8 {
  options = cli.read<Options>("clash") catch e { return cli.report(e) }
  run(options) catch failure {
    return match failure {
      InvalidFile(e) => io.report(1, "clash: {system.unquoted_line(e.message)}")
      OutputIsInput(_) => cli.report(cli.invalid("clash", "--out is one of the inputs"))
      InvalidPassage(e) => cli.report(cli.invalid("clash", "{system.unquoted_line(e.message)}"))
      io.Error(e) => io.report(2, "clash: {e}")
    }
  }

  0
}
