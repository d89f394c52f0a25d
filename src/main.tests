// Runs the command for its report on a whole piece. The other tests of the whole command are in
// passages.tests, imports.tests and following.tests.
import sim
import server/scenarios { CommandResult, check_all_or_nothing, read_file, run_command, write_file }
import ./commands { bells, ode, with_example, with_files }

const ode_report: [u8] = embed "../examples/ode-report.txt"

test "the example's report" with scenarios {
  with_example(() => {
    expect run_command("bells ode") == CommandResult { stdout: ode_report.utf8_lossy() }
  })
}

test "the example's report in README.md" with scenarios {
  with_example(() => {
    expect run_command("bells ode --bars 2 --changes 3 --out gentler") == CommandResult {
      stdout: """
        61 notes in 8 bars. Total roughness: 13797.89 points, 223.73 of them after the last bar.

        Roughest bars
                 written  revised  █ remains  ░ removed
          bar 3  3016.77  2197.58  █████████████████████████████░░░░░░░░░░░
          bar 6  2323.70  1932.06  ██████████████████████████░░░░░

        Bells responsible
          bar 3  10.8%  E3 with G3      tierce 196 Hz against tierce 233 Hz
                  8.8%  E3 with F3      tierce 196 Hz against tierce 207 Hz
                  6.4%  F3 with G3      tierce 207 Hz against tierce 233 Hz
          bar 6  10.7%  F3 with A3      tierce 207 Hz against prime 220 Hz
                  7.9%  F3 with G#3     tierce 207 Hz against tierce 247 Hz
                  7.8%  F3 with itself  prime 175 Hz against tierce 207 Hz

        Suggestions
          bar 3  beat 1  line 30  shift E3 up to E4        saves  1163.93
          bar 5  beat 1  line 49  soften C3 from mf to mp  saves   566.85
          bar 5  beat 1  line 50  omit E3                  saves  1140.19

        With all of them, the total is 11049.98 points, which is 19.9% less.
        Take any that you like: each keeps at least half of its saving, whichever others you take.

        """,
    }
  })
}

test "a score with no notes has no roughness" with scenarios {
  with_example(() => {
    write_file("rest", "bar 1 beats 4 tempo 60")
    expect run_command("bells rest").stdout == """
      0 notes in 1 bar. Total roughness: 0.00 points, 0.00 of them after the last bar.

      No bar has any roughness to speak of.

      No change to suggest.

      """
  })
}

test "a bar's rows begin with its measure, and still line up" with scenarios {
  with_example(() => {
    write_file("three", "C4 261.6 80 8 prime\nD4 293.7 80 8 prime\nE4 329.6 80 8 prime\n")
    write_file(
      "named",
      """
        reach left C4 C5 stretch 7 travel 30
        bar 8 beats 2 tempo 60 measure 12a
        1 E4 f left melody
        1 D4 mf left
        bar 9
        1 C4 mf left melody
        """,
    )
    expect run_command("three named").stdout == """
      3 notes in 2 bars. Total roughness: 98.25 points, 0.60 of them after the last bar.

      Roughest bars
                             written  revised  █ remains  ░ removed
        bar 8 (measure 12a)    79.35    50.07  █████████████████████████░░░░░░░░░░░░░░░
        bar 9                  18.29    13.95  ███████░░

      Bells responsible
        bar 8 (measure 12a)  100.0%  D4 with E4                            prime 294 Hz against prime 330 Hz
        bar 9                 50.7%  C4 with D4 (from bar 8)               prime 262 Hz against prime 294 Hz
                              35.6%  C4 with E4 (from bar 8)               prime 262 Hz against prime 330 Hz
                              13.7%  D4 (from bar 8) with E4 (from bar 8)  prime 294 Hz against prime 330 Hz

      Suggestions
        bar 8 (measure 12a)  beat 1  line 4  soften D4 from mf to mp  saves  33.78

      With all of them, the total is 64.47 points, which is 34.4% less.
      Take any that you like: each keeps at least half of its saving, whichever others you take.

      """
  })
}

test "a bell may clash with itself, and a note that's at pp or doubled may be omitted"
    with scenarios {
  bells_text = "C4 262 80 6\nC4 311 78 4\nD4 294 79 5\nF4 349 77 4\nD5 587 75 3"
  score_text = """
    reach right C4 D5 stretch 5 travel 30
    reach left C4 F4 stretch 5 travel 30
    bar 1 beats 2 tempo 60
    1 C4 f right melody
    2 D4 pp left
    bar 2
    1 D5 f right melody
    1 D4 mf left
    1 F4 mp left
    """
  with_files([("bells", bells_text), ("score", score_text)], () => {
    expect run_command("bells score") == CommandResult {
      stdout: """
        5 notes in 2 bars. Total roughness: 68.11 points, 0.06 of them after the last bar.

        Roughest bars
                 written  revised  █ remains  ░ removed
          bar 1    51.97    46.69  ████████████████████████████████████░░░░
          bar 2    16.09     1.20  █░░░░░░░░░░░

        Bells responsible
          bar 1  89.8%  C4 with itself           262 Hz against 311 Hz
                 10.2%  C4 with D4               262 Hz against 294 Hz
          bar 2  51.2%  D4 with F4               294 Hz against 349 Hz
                 41.3%  C4 (from bar 1) with D4  262 Hz against 294 Hz
                  6.4%  C4 (from bar 1) with F4  262 Hz against 349 Hz

        Suggestions
          bar 1  beat 2  line 5  omit D4  saves   6.16
          bar 2  beat 1  line 8  omit D4  saves  14.06

        With all of them, the total is 47.89 points, which is 29.7% less.
        Take any that you like: each keeps at least half of its saving, whichever others you take.

        """,
    }
  })
}

test "a shift isn't suggested if its limb couldn't get to its next note in time" with scenarios {
  bells_text = """
    C3 131 80 2 prime
    E3 165 79 2 prime
    C4 262 77 2 prime
    E4 330 76 2 prime
    C6 1047 70 1 prime
    """
  score_text = """
    reach right C6 C6 stretch 0 travel 30
    reach left C3 E4 stretch 4 travel 12
    reach feet C3 C3 stretch 0 travel 12
    bar 1 beats 4 tempo 60
    1 C6 f right melody
    1 C3 f feet
    1 E3 f left
    1.5 E3 pp left
    bar 2
    1 C3 f feet
    1 E3 mf left
    """
  with_files([("bells", bells_text), ("score", score_text)], () => {
    expect run_command("bells score --only shift") == CommandResult {
      stdout: """
        6 notes in 2 bars. Total roughness: 45.43 points, 0.00 of them after the last bar.

        Roughest bars
                 written  revised  █ remains  ░ removed
          bar 1    28.15    28.15  ████████████████████████████████████████
          bar 2    17.28     0.03  ░░░░░░░░░░░░░░░░░░░░░░░░░

        Bells responsible
          bar 1  100.0%  C3 with E3  prime 131 Hz against prime 165 Hz
          bar 2  100.0%  C3 with E3  prime 131 Hz against prime 165 Hz

        Suggestions
          bar 2  beat 1  line 11  shift E3 up to E4  saves  17.24

        With all of them, the total is 28.19 points, which is 38.0% less.
        Take any that you like: each keeps at least half of its saving, whichever others you take.

        """,
    }
  })
}

test "a mistake names its file and line, and each kind of failure has its exit code"
    with scenarios {
  with_example(() => {
    write_file("empty", "")
    write_file("low", "bar 1 beats 4 tempo 60\n1 C#3 f feet")
    expect run_command("empty ode")
      == CommandResult { exit_code: 1, stderr: "clash: empty: there are no bells\n" }
    expect run_command("bells low")
      == CommandResult { exit_code: 1, stderr: "clash: low:2: the instrument has no C#3\n" }
    expect run_command("bells x")
      == CommandResult { exit_code: 2, stderr: "clash: \"x\": no such file or folder\n" }
    expect run_command("bells ode --bars 0").exit_code == 2
  })
}

test "a note that's marked as melody is never changed, even if a limb has that name"
    with scenarios {
  with_example(() => {
    write_file(
      "tune",
      """
        reach melody C3 C6 stretch 5 travel 30
        reach left C3 C6 stretch 5 travel 30
        bar 1 beats 4 tempo 60
        1 E4 f melody
        1 C4 f left
        """,
    )
    expect run_command("bells tune") == CommandResult {
      exit_code: 1,
      stderr: "clash: tune:4: expected the limb that plays the note before \"melody\"\n",
    }
  })
}

test "lines that end in a bare CR are refused, and not passed over" with scenarios {
  with_example(() => {
    opening = "reach h C3 C6 stretch 5 travel 30\nbar 1 beats 4 tempo 60\n"
    write_file("old_bells", "C4 262 80 9 prime\rC4 311 85 9 tierce\r")
    write_file("solo", "{opening}1 C4 f h")
    write_file("old_duet", "{opening}1 C4 f h # bass\r1 D4 f h\r")
    (command, place) = each(("old_bells solo", "old_bells:1"), ("bells old_duet", "old_duet:3"))
    expect run_command(command) == CommandResult {
      exit_code: 1,
      stderr: "clash: {place}: lines have to end in LF or CR LF, and not in CR alone\n",
    }
  })
}

fn count_lines(report: Str, words: Str) -> Int {
  report.lines().count(line => line.contains(words))
}

test "the options limit the chart, and the number and kinds of changes" with scenarios {
  with_example(() => {
    report = run_command("bells ode --bars 2 --changes 3 --only omit").stdout
    expect count_lines(report, "██") == 2
    expect count_lines(report, " saves ") == 3 and count_lines(report, " omit ") == 3

    gentle = run_command("bells ode --changes 99 --only soften --only shift").stdout
    expect gentle.contains(" soften ")
      and gentle.contains(" shift ")
      and not gentle.contains("omit")
    expect run_command("bells ode --changes 0").stdout.ends_with("No change to suggest.\n")
  })
}

test "the saved score has the total that the report promised" with scenarios {
  with_example(() => {
    expect run_command("bells ode --out gentler").stdout.contains("the total is 7714.83 points")
    expect run_command("bells gentler").stdout.contains("Total roughness: 7714.83 points")
  })
}

test "the saved score is accepted, even if a changed line has a CR to spare" with scenarios {
  written: [Str] = [
    "reach left C4 C5 stretch 7 travel 30",
    "bar 1 beats 2 tempo 60",
    "1 E4 f left melody",
    "1 D4 mf left # passing",
  ]

  (between, last) = each(("\r\n", "\r"), ("\r\r\n", "\r\r\n"), ("\n\r", "\n\r"))
  with_example(() => {
    write_file("three", "C4 261.6 80 8 prime\nD4 293.7 80 8 prime\nE4 329.6 80 8 prime\n")
    write_file("score", written.join(between) + last)
    expect run_command("three score --only soften --out gentler").stdout
      .contains("line 4  soften D4 from mf to mp  saves  30.24\n")
    again = run_command("three gentler --only soften")
    expect again.exit_code == 0 and again.stdout.contains("Total roughness: 51.70 points")
    expect again.stdout.contains("line 4  soften D4 from mp to p  saves  19.08\n")

    expect run_command("three score --only omit --out gentler").exit_code == 0
    expect run_command("three gentler").stdout.starts_with("1 note in 1 bar.")
  })
}

test "an input is never overwritten" with scenarios {
  with_example(() => {
    outcome = run_command("bells ode --out {each("./ode", "bells")}")
    expect outcome.exit_code == 2 and outcome.stdout == ""
    expect outcome.stderr.contains("--out is one of the inputs")
    expect read_file("ode") == ode.utf8_lossy() and read_file("bells") == bells.utf8_lossy()
  })
}

test "whatever fails, the saved score is the old one or the new one" with scenarios {
  with_example(() => {
    write_file("two", "C4 262 0 9\nD4 294 0 9")
    write_file(
      "duet",
      "reach h C4 D4 stretch 2 travel 9\nbar 1 beats 1 tempo 60\n1 C4 f h\n1 D4 f h",
    )
    write_file("gentler", "an earlier version")
    check_all_or_nothing("two duet --out gentler")
  })
}

test "the ends of every range give a finite report" with scenarios {
  with_example(() => {
    write_file("odd", "C0 1 200 1000\nC0 9 200 1000\nG8 100000 -200 0.001\nG9 5 200 1000")
    write_file(
      "extremes",
      """
        reach h C0 G9 stretch 127 travel 10000
        bar -1 beats 0.0001 tempo 1000
        1 C0 ff h
        1 G9 ff h
        bar 0 beats 1000 tempo 1
        1000.9999 G8 pp h
        """,
    )
    outcome = run_command("odd extremes")
    expect outcome.exit_code == 0 and outcome.stdout.contains("Total roughness: 81569.86 points")
    expect outcome.stdout.contains("shift G9 down to G8")
  })
}

// All the memory that a whole run asks for, with every bar charted and every change suggested.
fn bytes_for(overtone_count: Int, bar_count: Int, beat_count: Int) -> Int {
  var spectra = "", duet = "reach h C4 C5 stretch 12 travel 9\n"
  for i in 0..overtone_count {
    spectra.add("C4 {200 + i} 0 2\nD4 {230 + i} 0 2\nC5 {400 + i} 0 1\n")
  }

  for bar in 1..=bar_count {
    duet.add("bar {bar} beats {beat_count} tempo 60\n")
    for beat in 1..=beat_count { duet.add("{beat} C4 f h\n{beat} D4 p h\n") }
  }

  write_file("spectra", spectra)
  write_file("duet", duet)
  sim.bytes_allocated(() => {
    expect run_command("spectra duet --bars 9999 --changes 9999 --out gentler").exit_code == 0
  })
}

test "four times the overtones, the bars or a bar's notes take about four times the memory at most"
    with scenarios {
  (overtones, bars, beats) = each((200, 0, 0), (0, 200, 0), (0, 0, 200))
  with_files([], () => {
    small = bytes_for(2 + overtones, 2 + bars, 2 + beats)
    large = bytes_for(2 + 4 * overtones, 2 + 4 * bars, 2 + 4 * beats)
    expect small < large < 5 * small
  })
}
