// These tests run the real main on a simulated machine.
import sim
import server/scenarios { CommandResult, check_all_or_nothing, read_file, run_command, write_file }
import ./arranger
import ./pieces { Piece }
import ./pitch
import ./plain
import ./score { Dynamic, Note }
import ./voicing { Change }

const bells: [u8] = embed "../examples/bells.txt"
const ode: [u8] = embed "../examples/ode.txt"
const ode_report: [u8] = embed "../examples/ode-report.txt"

fn with_example(scene: fn()) {
  scenarios.run(main, autostart: false, () => {
    write_file("bells", bells)
    write_file("ode", ode)
    scene()
  })
}

test "the example's report" with scenarios {
  with_example(() => {
    expect run_command("bells ode") == CommandResult { stdout: ode_report.utf8_lossy() }
  })
}

test "the example's passage" with scenarios {
  with_example(() => {
    report = run_command("bells ode --from 3 --to 4 --changes 3").stdout
    expect report.starts_with("15 notes in bars 3 to 4. Roughness there: 4520.32 points.\n")
    expect report.contains("the roughness there is 2550.07 points, which is 43.6% less.\n")
  })
}

test "a score with no notes has no roughness" with scenarios {
  with_example(() => {
    write_file("rest", "bar 1 beats 4 tempo 60")
    expect run_command("bells rest").stdout == """
      0 notes in 1 bar. Total roughness: 0.00 points, 0.00 of them after the last bar.

      No bar has any roughness to speak of.

      No change to suggest.

      """
  })
}

test "a bar's rows begin with its measure, and still line up" with scenarios {
  with_example(() => {
    write_file("three", "C4 261.6 80 8 prime\nD4 293.7 80 8 prime\nE4 329.6 80 8 prime\n")
    write_file(
      "named",
      """
        reach left C4 C5 stretch 7 travel 30
        bar 8 beats 2 tempo 60 measure 12a
        1 E4 f left melody
        1 D4 mf left
        bar 9
        1 C4 mf left melody
        """,
    )
    expect run_command("three named").stdout == """
      3 notes in 2 bars. Total roughness: 98.25 points, 0.60 of them after the last bar.

      Roughest bars
                             written  revised  █ remains  ░ removed
        bar 8 (measure 12a)    79.35    50.07  █████████████████████████░░░░░░░░░░░░░░░
        bar 9                  18.29    13.95  ███████░░

      Bells responsible
        bar 8 (measure 12a)  100.0%  D4 with E4                            prime 294 Hz against prime 330 Hz
        bar 9                 50.7%  C4 with D4 (from bar 8)               prime 262 Hz against prime 294 Hz
                              35.6%  C4 with E4 (from bar 8)               prime 262 Hz against prime 330 Hz
                              13.7%  D4 (from bar 8) with E4 (from bar 8)  prime 294 Hz against prime 330 Hz

      Suggestions
        bar 8 (measure 12a)  beat 1  line 4  soften D4 from mf to mp  saves  33.78

      With all of them, the total is 64.47 points, which is 34.4% less.
      Take any that you like: each keeps at least half of its saving, whichever others you take.

      """
  })
}

test "a mistake names its file and line, and each kind of failure has its exit code"
    with scenarios {
  with_example(() => {
    write_file("empty", "")
    write_file("low", "bar 1 beats 4 tempo 60\n1 C#3 f feet")
    expect run_command("empty ode")
      == CommandResult { exit_code: 1, stderr: "clash: empty: there are no bells\n" }
    expect run_command("bells low")
      == CommandResult { exit_code: 1, stderr: "clash: low:2: the instrument has no C#3\n" }
    expect run_command("bells x")
      == CommandResult { exit_code: 2, stderr: "clash: \"x\": no such file or folder\n" }
    expect run_command("bells ode --bars 0").exit_code == 2
  })
}

test "a note that's marked as melody is never changed, even if a limb has that name"
    with scenarios {
  with_example(() => {
    write_file(
      "tune",
      """
        reach melody C3 C6 stretch 5 travel 30
        reach left C3 C6 stretch 5 travel 30
        bar 1 beats 4 tempo 60
        1 E4 f melody
        1 C4 f left
        """,
    )
    expect run_command("bells tune") == CommandResult {
      exit_code: 1,
      stderr: "clash: tune:4: expected the limb that plays the note before \"melody\"\n",
    }
  })
}

test "lines that end in a bare CR are refused, and not passed over" with scenarios {
  with_example(() => {
    opening = "reach h C3 C6 stretch 5 travel 30\nbar 1 beats 4 tempo 60\n"
    write_file("old_bells", "C4 262 80 9 prime\rC4 311 85 9 tierce\r")
    write_file("solo", "{opening}1 C4 f h")
    write_file("old_duet", "{opening}1 C4 f h # bass\r1 D4 f h\r")
    (command, place) = each(("old_bells solo", "old_bells:1"), ("bells old_duet", "old_duet:3"))
    expect run_command(command) == CommandResult {
      exit_code: 1,
      stderr: "clash: {place}: lines have to end in LF or CR LF, and not in CR alone\n",
    }
  })
}

fn count_lines(report: Str, words: Str) -> Int {
  report.lines().count(line => line.contains(words))
}

test "the options limit the chart, and the number and kinds of changes" with scenarios {
  with_example(() => {
    report = run_command("bells ode --bars 2 --changes 3 --only omit").stdout
    expect count_lines(report, "██") == 2
    expect count_lines(report, " saves ") == 3 and count_lines(report, " omit ") == 3

    gentle = run_command("bells ode --changes 99 --only soften --only shift").stdout
    expect gentle.contains(" soften ")
      and gentle.contains(" shift ")
      and not gentle.contains("omit")
    expect run_command("bells ode --changes 0").stdout.ends_with("No change to suggest.\n")
  })
}

test "the saved score has the total that the report promised" with scenarios {
  with_example(() => {
    expect run_command("bells ode --out gentler").stdout.contains("the total is 7714.83 points")
    expect run_command("bells gentler").stdout.contains("Total roughness: 7714.83 points")
  })
}

test "the saved score is accepted, even if a changed line has a CR to spare" with scenarios {
  written: [Str] = [
    "reach left C4 C5 stretch 7 travel 30",
    "bar 1 beats 2 tempo 60",
    "1 E4 f left melody",
    "1 D4 mf left # passing",
  ]

  (between, last) = each(("\r\n", "\r"), ("\r\r\n", "\r\r\n"), ("\n\r", "\n\r"))
  with_example(() => {
    write_file("three", "C4 261.6 80 8 prime\nD4 293.7 80 8 prime\nE4 329.6 80 8 prime\n")
    write_file("score", written.join(between) + last)
    expect run_command("three score --only soften --out gentler").stdout
      .contains("line 4  soften D4 from mf to mp  saves  30.24\n")
    again = run_command("three gentler --only soften")
    expect again.exit_code == 0 and again.stdout.contains("Total roughness: 51.70 points")
    expect again.stdout.contains("line 4  soften D4 from mp to p  saves  19.08\n")

    expect run_command("three score --only omit --out gentler").exit_code == 0
    expect run_command("three gentler").stdout.starts_with("1 note in 1 bar.")
  })
}

test "an input is never overwritten" with scenarios {
  with_example(() => {
    outcome = run_command("bells ode --out {each("./ode", "bells")}")
    expect outcome.exit_code == 2 and outcome.stderr.contains("--out is one of the inputs")
    expect read_file("ode") == ode.utf8_lossy() and read_file("bells") == bells.utf8_lossy()
  })
}

test "whatever fails, the saved score is the old one or the new one" with scenarios {
  with_example(() => {
    write_file("two", "C4 262 0 9\nD4 294 0 9")
    write_file(
      "duet",
      "reach h C4 D4 stretch 2 travel 9\nbar 1 beats 1 tempo 60\n1 C4 f h\n1 D4 f h",
    )
    write_file("gentler", "an earlier version")
    check_all_or_nothing("two duet --out gentler")
  })
}

test "the ends of every range give a finite report" with scenarios {
  with_example(() => {
    write_file("odd", "C0 1 200 1000\nC0 9 200 1000\nG8 100000 -200 0.001\nG9 5 200 1000")
    write_file(
      "extremes",
      """
        reach h C0 G9 stretch 127 travel 10000
        bar -1 beats 0.0001 tempo 1000
        1 C0 ff h
        1 G9 ff h
        bar 0 beats 1000 tempo 1
        1000.9999 G8 pp h
        """,
    )
    outcome = run_command("odd extremes")
    expect outcome.exit_code == 0 and outcome.stdout.contains("Total roughness: 81569.86 points")
    expect outcome.stdout.contains("shift G9 down to G8")
  })
}

// All the memory that a whole run asks for, with every bar charted and every change suggested.
fn bytes_for(overtone_count: Int, bar_count: Int, beat_count: Int) -> Int {
  var spectra = "", duet = "reach h C4 C5 stretch 12 travel 9\n"
  for i in 0..overtone_count {
    spectra.add("C4 {200 + i} 0 2\nD4 {230 + i} 0 2\nC5 {400 + i} 0 1\n")
  }

  for bar in 1..=bar_count {
    duet.add("bar {bar} beats {beat_count} tempo 60\n")
    for beat in 1..=beat_count { duet.add("{beat} C4 f h\n{beat} D4 p h\n") }
  }

  write_file("spectra", spectra)
  write_file("duet", duet)
  sim.bytes_allocated(() => {
    expect run_command("spectra duet --bars 9999 --changes 9999 --out gentler").exit_code == 0
  })
}

test "four times the overtones, the bars or a bar's notes take about four times the memory at most"
    with scenarios {
  (overtones, bars, beats) = each((200, 0, 0), (0, 200, 0), (0, 0, 200))
  scenarios.run(main, autostart: false, () => {
    small = bytes_for(2 + overtones, 2 + bars, 2 + beats)
    large = bytes_for(2 + 4 * overtones, 2 + 4 * bars, 2 + 4 * beats)
    expect small < large < 5 * small
  })
}

// The words of each row under a heading.
fn rows_of(report: Str, heading: Str) -> List<List<Text>> {
  (_, some(rest)) = report.cut_text("{heading}\n") else return []
  rest.cut_text("\n\n").0.lines().map(line => line.words().map(word => copy word))
}

fn figure_after(report: Str, words: Str) -> Text {
  (report.cut_text(words).1 else panic("the report has that figure")).cut(' ').0
}

fn is_printed_as(figure: Str, points: F64) -> Bool {
  figure.to_float() is some(printed) and printed.is_near(points, 0.005_001 + 1e-11 * points)
}

// Reads a suggestion as the player would, and checks that it describes the note on its line.
fn follow(piece: Piece, row: [Text]) -> (Int, Change) {
  ["bar", bar, "beat", beat, "line", line, verb, bell, ..] = row else panic("it's a suggestion")
  i = piece.score.notes.find_where(note => line.to_int() == note.line) else panic("it's a note's")
  note = piece.score.notes[i]
  written = piece.score_text.lines()[note.line - 1].words().list()
  expect beat.to_float() == written[0].to_float() and bell == written[1] and not note.is_melody
  expect bar.to_int() == piece.score.bars.count(each => each.start <= note.onset)

  last = row[row.size - 3]
  (
    i,
    match verb {
      "soften" => Change.soften(Dynamic.from_name(last) else panic("it's a dynamic"))
      "shift" => Change.shift((pitch.parse(last) else panic("it's a bell")).0)
      else => Change.omit
    },
  )
}

fn plain_bar(piece: Piece, notes: [Note], number: Str) -> F64 {
  bar = piece.score.bars[(number.to_int() else panic("it's a bar's number")) - 1]
  (from, until) = (F64(bar.start), F64(bar.end))
  heard = plain.heard(plain.tones(piece.instrument, notes), from, until)
  plain.sum_pairs(heard, (a, b) => plain.pair_during(a, b, from, until))
}

test "a player who follows the report gets the saved score, and the figures of the plain sum" (
  seed: u64,
  is_extreme: Bool,
) with scenarios {
  piece = if is_extreme {
    pieces.generate_extreme(seed, bar_count: 8)
  } else {
    pieces.generate(seed, bar_count: 20, notes_per_bar: 5)
  }

  scenarios.run(main, autostart: false, () => {
    write_file("bells", piece.bells_text)
    write_file("score", piece.score_text)
    report = run_command("bells score --bars 4 --changes 99 --out gentler").stdout
    (instrument, written) = (piece.instrument, piece.score.notes[..])
    suggestions = rows_of(report, "Suggestions")
    changes = suggestions.map(row => follow(piece, row))
    revised = plain.revise(written, changes)
    saved = read_file("gentler") else panic("it was saved")
    expect score_file.parse(saved, instrument).notes == revised
    for i, (note, change) in changes {
      // A new bell or dynamic is spelled the same in both.
      line = saved.lines()[written[note].line - 1]
      expect change is :omit or line.words().has(suggestions[i][suggestions[i].size - 3])
    }

    expect is_printed_as(figure_after(report, "roughness: "), plain.total(instrument, written))
    if not changes.is_empty() {
      expect is_printed_as(figure_after(report, "total is "), plain.total(instrument, revised))
    }

    for i, savings in plain.savings(instrument, written, changes) {
      expect is_printed_as(suggestions[i][suggestions[i].size - 1], savings.alone)
    }

    for row in rows_of(report, "░ removed") {
      expect is_printed_as(row[2], plain_bar(piece, written, row[1]))
      expect is_printed_as(row[3], plain_bar(piece, revised, row[1]))
    }
  })
}

const ten_bells = """
  C3 131 80 1 prime
  D3 147 79 1 prime
  E3 165 78 1 prime
  G3 196 78 1 prime
  A3 220 77 1 prime
  C4 262 77 1 prime
  E4 330 76 1 prime
  A4 440 75 1 prime
  C5 523 74 1 prime
  E5 659 73 1 prime

  """

const five_bars = """
  reach right C5 C6 stretch 5 travel 30
  reach left C3 A4 stretch 24 travel 30
  bar 1 beats 4 tempo 60
  1 C5 mf right melody
  bar 2
  1 C3 ff left
  1 D3 f left
  1 E5 f right melody
  bar 3
  1 G3 mf left
  1 A3 mf left
  1 C5 f right melody
  bar 4 measure 2
  2 D3 mf left
  2 E3 f left
  2 E5 f right melody
  bar 5
  4.9 C3 f left
  4.9 E3 mf left
  4.9 C5 f right melody

  """

fn with_five_bars(scene: fn()) {
  scenarios.run(main, autostart: false, () => {
    write_file("bells", ten_bells)
    write_file("score", five_bars)
    scene()
  })
}

test "--from and --to aim the report at a passage" with scenarios {
  with_five_bars(() => {
    expect run_command("bells score --from 3 --to 4") == CommandResult {
      stdout: """
        6 notes in bars 3 to 4. Roughness there: 12.10 points.

        Roughest bars
                             written  revised  █ remains  ░ removed
          bar 4 (measure 2)     8.07     0.03  ░░░░░░░░░░░░░░░░░░░░░░░░░░░░░░░░░░░░░░░░
          bar 3                 4.04     1.19  ██████░░░░░░░░░░░░░░

        Bells responsible
          bar 4 (measure 2)  100.0%  D3 with E3  prime 147 Hz against prime 165 Hz
          bar 3              100.0%  G3 with A3  prime 196 Hz against prime 220 Hz

        Suggestions
          bar 3              beat 1  line 11  shift A3 up to A4  saves  2.85
          bar 4 (measure 2)  beat 2  line 15  shift E3 up to E4  saves  8.03

        With all of them, the roughness there is 1.22 points, which is 89.9% less.
        Take any that you like: each keeps at least half of its saving, whichever others you take.

        """,
    }
  })
}

test "--bars and --changes pick within a passage, and --out saves the whole score" with scenarios {
  with_five_bars(() => {
    expect run_command("bells score --from 3 --to 4 --bars 1 --changes 1 --out gentler")
      == CommandResult {
        stdout: """
          6 notes in bars 3 to 4. Roughness there: 12.10 points.

          Roughest bars
                               written  revised  █ remains  ░ removed
            bar 4 (measure 2)     8.07     0.03  ░░░░░░░░░░░░░░░░░░░░░░░░░░░░░░░░░░░░░░░░

          Bells responsible
            bar 4 (measure 2)  100.0%  D3 with E3  prime 147 Hz against prime 165 Hz

          Suggestions
            bar 4 (measure 2)  beat 2  line 15  shift E3 up to E4  saves  8.03

          With all of them, the roughness there is 4.07 points, which is 66.4% less.
          Take any that you like: each keeps at least half of its saving, whichever others you take.

          """,
      }

    expect read_file("gentler") == five_bars.replace("2 E3 f left", "2 E4 f left  # was E3")
    expect run_command("bells gentler --changes 0") == CommandResult {
      stdout: """
        13 notes in 5 bars. Total roughness: 36.88 points, 1.93 of them after the last bar.

        Roughest bars
                             written  revised  █ remains  ░ removed
          bar 2                25.12    25.12  ████████████████████████████████████████
          bar 5                 5.77     5.77  █████████
          bar 3                 4.04     4.04  ██████
          bar 4 (measure 2)     0.03     0.03

        Bells responsible
          bar 2              100.0%  C3 with D3  prime 131 Hz against prime 147 Hz
          bar 5              100.0%  C3 with E3  prime 131 Hz against prime 165 Hz
          bar 3              100.0%  G3 with A3  prime 196 Hz against prime 220 Hz
          bar 4 (measure 2)   98.1%  D3 with E4  prime 147 Hz against prime 330 Hz

        No change to suggest.

        """,
    }
  })
}

test "a passage starts with the first bar unless --from is given" with scenarios {
  with_five_bars(() => {
    expect run_command("bells score --to 1") == CommandResult {
      stdout: """
        1 note in bar 1. Roughness there: 0.00 points.

        No bar has any roughness to speak of.

        No change to suggest.

        """,
    }
  })
}

test "a passage ends with the last bar unless --to is given, and leaves out the ring-out"
    with scenarios {
  with_five_bars(() => {
    expect run_command("bells score --from 5 --only soften") == CommandResult {
      stdout: """
        3 notes in bar 5. Roughness there: 5.77 points.

        Roughest bars
                 written  revised  █ remains  ░ removed
          bar 5     5.77     2.30  ████████████████░░░░░░░░░░░░░░░░░░░░░░░░

        Bells responsible
          bar 5  100.0%  C3 with E3  prime 131 Hz against prime 165 Hz

        Suggestions
          bar 5  beat 4.9  line 18  soften C3 from f to mf   saves  2.13
          bar 5  beat 4.9  line 19  soften E3 from mf to mp  saves  2.13

        With all of them, the roughness there is 2.30 points, which is 60.2% less.
        Take any that you like: each keeps at least half of its saving, whichever others you take.

        """,
    }
  })
}

test "a passage that the score lacks is refused, and nothing is printed or saved" with scenarios {
  with_five_bars(() => {
    (options, message) = each(
      ("--from 4 --to 3", "--from is after --to"),
      ("--from 3 --to 17", "the score has no bar 17"),
      ("--from 17 --to 3", "the score has no bar 17"),
      ("--from 6", "the score has no bar 6"),
      ("--to 0", "the score has no bar 0"),
      ("--from -9223372036854775808", "the score has no bar -9223372036854775808"),
    )
    outcome = run_command("bells score {options} --out gentler")
    expect outcome.exit_code == 2 and outcome.stdout == "" and outcome.stderr.contains(message)
    expect read_file("gentler") is none
  })
}

test "a passage goes by the bars' own numbers, wherever they start" with scenarios {
  with_five_bars(() => {
    write_file(
      "pickup",
      "reach h C3 C4 stretch 12 travel 9\nbar -1 beats 1 tempo 60 measure 1\n1 C3 f h\n"
        + "bar 0\n1 D3 f h\n1.5 E3 f h\nbar 1",
    )
    (options, opening) = each(
      ("--from -1 --to -1", "1 note in bar -1. "),
      ("--to 0", "3 notes in bars -1 to 0. "),
      ("--from 0", "2 notes in bars 0 to 1. "),
      ("--from 1", "0 notes in bar 1. "),
    )
    expect run_command("bells pickup {options}").stdout.starts_with(opening)
  })
}

test "a player who follows a passage's report gets the saved score, and the plain sum's figures" (
  seed: u64,
  is_extreme: Bool,
) with scenarios {
  piece = if is_extreme {
    pieces.generate_extreme(seed, bar_count: 8)
  } else {
    pieces.generate(seed, bar_count: 20, notes_per_bar: 5)
  }

  bars = piece.any_passage(seed)
  (first, last) = (bars.start + 1, bars.end)
  (from, until) = (F64(piece.score.bars[first - 1].start), F64(piece.score.bars[last - 1].end))
  scenarios.run(main, autostart: false, () => {
    write_file("bells", piece.bells_text)
    write_file("score", piece.score_text)
    report = run_command("bells score --from {first} --to {last} --changes 99 --out gentler").stdout
    (instrument, written) = (piece.instrument, piece.score.notes[..])
    expect report.starts_with("{written.count(note => from <= F64(note.onset) < until)} note")

    suggestions = rows_of(report, "Suggestions")
    changes = suggestions.map(row => follow(piece, row))
    revised = plain.revise(written, changes)
    saved = read_file("gentler") else panic("it was saved")
    expect score_file.parse(saved, instrument).notes == revised
    var bar = 0
    saved_lines = saved.lines()
    for i, line in piece.score_text.lines() {
      bar += Int(line.starts_with("bar "))
      expect first <= bar <= last or saved_lines[i] == line
    }

    before = plain.during(instrument, written, from, until)
    expect is_printed_as(figure_after(report, "Roughness there: "), before)
    if not changes.is_empty() {
      after = plain.during(instrument, revised, from, until)
      expect is_printed_as(figure_after(report, "there is "), after)
    }

    for i, savings in plain.savings(instrument, written, changes, until) {
      expect is_printed_as(suggestions[i][suggestions[i].size - 1], savings.alone)
    }

    expect plain.savings(instrument, written, changes).all(each => each.at_worst > 0.0)
    for row in rows_of(report, "░ removed") {
      expect row[1].to_int() is some(number) and first <= number <= last
      expect is_printed_as(row[2], plain_bar(piece, written, row[1]))
      expect is_printed_as(row[3], plain_bar(piece, revised, row[1]))
    }
  })
}

const samples: [(Str, [u8])] = embed "../test/pieces/"

fn sample(name: Str) -> Text {
  (samples.first_where(each => each.0 == name) else panic("it's in the folder")).1.utf8_lossy()
}

fn with_piece(name: Str, scene: fn()) {
  scenarios.run(main, autostart: false, () => {
    write_file("bells", sample("bells.txt"))
    write_file("player", sample("player.txt"))
    write_file("piece", sample("{name}.musicxml"))
    scene()
  })
}

test "a piece is imported as a score, which the command then accepts" with scenarios {
  name = each("rhythms", "chords", "ending-marks", "repeats")
  with_piece(name, () => {
    expect run_command("bells player --import piece")
      == CommandResult { stdout: sample("{name}.txt") }
    expect run_command("bells player --import piece --out score") == CommandResult {}
    expect read_file("score") == sample("{name}.txt") and run_command("bells score").exit_code == 0
  })
}

test "a first ending with no second gives two passes" with scenarios {
  with_piece("lone-ending", () => {
    write_file("bells", "A4 440 75 1 prime\nC5 523 74 1 prime\nE5 659 73 1 prime\n")
    write_file("player", "reach right A4 C6 stretch 5 travel 30\nvoice 1 right melody\n")
    expect run_command("bells player --import piece")
      == CommandResult { stdout: sample("lone-ending.txt") }
  })
}

test "a note that nothing holds is struck, in spite of its tie stop" with scenarios {
  (name, stderr) =
    each(("ties", "clash: piece: measure 1: left out grace notes\n"), ("tied-repeat", ""))
  with_piece(name, () => {
    expect run_command("bells player --import piece")
      == CommandResult { stdout: sample("{name}.txt"), stderr }
  })
}

test "what's left out is named on standard error" with scenarios {
  with_piece("dynamics", () => {
    expect run_command("bells player --import piece") == CommandResult {
      stdout: sample("dynamics.txt"),
      stderr: "clash: piece: measure 2: left out other dynamics, grace notes, ornaments\n",
    }
  })
}

test "a refusal names the file and the place, and prints and saves nothing" with scenarios {
  (name, message) = each(
    ("missing-bell", "piece:15: measure 2: the instrument has no C#3"),
    ("slowing", "piece:11: measure 1: the tempo changes inside the measure"),
  )
  with_piece(name, () => {
    expect run_command("bells player --import piece{each("", " --out score")}")
      == CommandResult { exit_code: 1, stderr: "clash: {message}\n" }
    expect read_file("score") is none
  })
}

test "a compressed piece and a wrong player's file are mistakes in those files" with scenarios {
  with_piece("chords", () => {
    write_file("piece.mxl", concat(["PK", [3, 4, 0x9c, 0xff]]))
    write_file("ode", ode)
    expect run_command("bells player --import piece.mxl") == CommandResult {
      exit_code: 1,
      stderr: "clash: piece.mxl: expected uncompressed MusicXML, but this isn't text\n",
    }

    outcome = run_command("bells ode --import piece")
    expect outcome.exit_code == 1 and outcome.stderr.starts_with("clash: ode:")
    expect run_command("bells player --import absent").exit_code == 2
  })
}

test "an import takes no other option, even at its default, and overwrites no input"
    with scenarios {
  option = each(
    "--changes 3",
    "--changes 10",
    "--bars 5",
    "--only omit",
    "--from 1",
    "--to 1",
    "--out bells",
    "--out player",
    "--out ./piece",
  )
  with_piece("chords", () => {
    outcome = run_command("bells player --import piece {option}")
    expect outcome.exit_code == 2 and outcome.stdout == ""
    expect read_file("bells") == sample("bells.txt") and read_file("player") == sample("player.txt")
    expect read_file("piece") == sample("chords.musicxml")
  })
}

test "whatever fails, the imported score is saved whole or not at all" with scenarios {
  with_piece("chords", () => {
    write_file("score", "an earlier version")
    check_all_or_nothing("bells player --import piece --out score")
  })
}

test "any piece is imported as the plain rules say, and the command accepts the score" (seed: u64)
    with scenarios {
  arrangement = arranger.generate(seed)
  scenarios.run(main, autostart: false, () => {
    write_file("bells", arranger.bells_text)
    write_file("player", arranger.player_text)
    write_file("piece", arrangement.xml)
    expect run_command("bells player --import piece --out score").exit_code == 0
    expect read_file("score") == arrangement.score and run_command("bells score").exit_code == 0
  })
}

const chime: [u8] = embed "../examples/chime.musicxml"
const chime_player: [u8] = embed "../examples/player.txt"

test "the example's import" with scenarios {
  with_example(() => {
    write_file("chime", chime)
    write_file("player", chime_player)
    expect run_command("bells player --import chime").stdout == """
      reach right G4 C6 stretch 5 travel 30
      reach feet C3 G4 stretch 12 travel 15
      bar 1 beats 2 tempo 96 measure 1
      1 C3 f feet
      1 E5 f right melody
      2.5 Bb4 f right melody
      bar 2 beats 2 tempo 96 measure 1
      1 C3 f feet
      1 E5 f right melody
      2.5 Bb4 f right melody

      """
  })
}
