// Runs the command with --from and --to.
import server/scenarios { CommandResult, read_file, run_command, write_file }
import ./commands { with_example, with_files }

test "the example's passage" with scenarios {
  with_example(() => {
    report = run_command("bells ode --from 3 --to 4 --changes 3").stdout
    expect report.starts_with("15 notes in bars 3 to 4. Roughness there: 4520.32 points.\n")
    expect report.contains("the roughness there is 2550.07 points, which is 43.6% less.\n")
  })
}

const ten_bells = """
  C3 131 80 1 prime
  D3 147 79 1 prime
  E3 165 78 1 prime
  G3 196 78 1 prime
  A3 220 77 1 prime
  C4 262 77 1 prime
  E4 330 76 1 prime
  A4 440 75 1 prime
  C5 523 74 1 prime
  E5 659 73 1 prime

  """

const five_bars = """
  reach right C5 C6 stretch 5 travel 30
  reach left C3 A4 stretch 24 travel 30
  bar 1 beats 4 tempo 60
  1 C5 mf right melody
  bar 2
  1 C3 ff left
  1 D3 f left
  1 E5 f right melody
  bar 3
  1 G3 mf left
  1 A3 mf left
  1 C5 f right melody
  bar 4 measure 2
  2 D3 mf left
  2 E3 f left
  2 E5 f right melody
  bar 5
  4.9 C3 f left
  4.9 E3 mf left
  4.9 C5 f right melody

  """

fn with_five_bars(scene: fn()) {
  with_files([("bells", ten_bells), ("score", five_bars)], scene)
}

test "--from and --to aim the report at a passage" with scenarios {
  with_five_bars(() => {
    expect run_command("bells score --from 3 --to 4") == CommandResult {
      stdout: """
        6 notes in bars 3 to 4. Roughness there: 12.10 points.

        Roughest bars
                             written  revised  █ remains  ░ removed
          bar 4 (measure 2)     8.07     0.03  ░░░░░░░░░░░░░░░░░░░░░░░░░░░░░░░░░░░░░░░░
          bar 3                 4.04     1.19  ██████░░░░░░░░░░░░░░

        Bells responsible
          bar 4 (measure 2)  100.0%  D3 with E3  prime 147 Hz against prime 165 Hz
          bar 3              100.0%  G3 with A3  prime 196 Hz against prime 220 Hz

        Suggestions
          bar 3              beat 1  line 11  shift A3 up to A4  saves  2.85
          bar 4 (measure 2)  beat 2  line 15  shift E3 up to E4  saves  8.03

        With all of them, the roughness there is 1.22 points, which is 89.9% less.
        Take any that you like: each keeps at least half of its saving, whichever others you take.

        """,
    }
  })
}

test "--bars and --changes pick within a passage, and --out saves the whole score" with scenarios {
  with_five_bars(() => {
    expect run_command("bells score --from 3 --to 4 --bars 1 --changes 1 --out gentler")
      == CommandResult {
        stdout: """
          6 notes in bars 3 to 4. Roughness there: 12.10 points.

          Roughest bars
                               written  revised  █ remains  ░ removed
            bar 4 (measure 2)     8.07     0.03  ░░░░░░░░░░░░░░░░░░░░░░░░░░░░░░░░░░░░░░░░

          Bells responsible
            bar 4 (measure 2)  100.0%  D3 with E3  prime 147 Hz against prime 165 Hz

          Suggestions
            bar 4 (measure 2)  beat 2  line 15  shift E3 up to E4  saves  8.03

          With all of them, the roughness there is 4.07 points, which is 66.4% less.
          Take any that you like: each keeps at least half of its saving, whichever others you take.

          """,
      }

    expect read_file("gentler") == five_bars.replace("2 E3 f left", "2 E4 f left  # was E3")
    expect run_command("bells gentler --changes 0") == CommandResult {
      stdout: """
        13 notes in 5 bars. Total roughness: 36.88 points, 1.93 of them after the last bar.

        Roughest bars
                             written  revised  █ remains  ░ removed
          bar 2                25.12    25.12  ████████████████████████████████████████
          bar 5                 5.77     5.77  █████████
          bar 3                 4.04     4.04  ██████
          bar 4 (measure 2)     0.03     0.03

        Bells responsible
          bar 2              100.0%  C3 with D3  prime 131 Hz against prime 147 Hz
          bar 5              100.0%  C3 with E3  prime 131 Hz against prime 165 Hz
          bar 3              100.0%  G3 with A3  prime 196 Hz against prime 220 Hz
          bar 4 (measure 2)   98.1%  D3 with E4  prime 147 Hz against prime 330 Hz

        No change to suggest.

        """,
    }
  })
}

test "a passage starts with the first bar unless --from is given" with scenarios {
  with_five_bars(() => {
    expect run_command("bells score --to 1") == CommandResult {
      stdout: """
        1 note in bar 1. Roughness there: 0.00 points.

        No bar has any roughness to speak of.

        No change to suggest.

        """,
    }
  })
}

test "a passage ends with the last bar unless --to is given, and leaves out the ring-out"
    with scenarios {
  with_five_bars(() => {
    expect run_command("bells score --from 5 --only soften") == CommandResult {
      stdout: """
        3 notes in bar 5. Roughness there: 5.77 points.

        Roughest bars
                 written  revised  █ remains  ░ removed
          bar 5     5.77     2.30  ████████████████░░░░░░░░░░░░░░░░░░░░░░░░

        Bells responsible
          bar 5  100.0%  C3 with E3  prime 131 Hz against prime 165 Hz

        Suggestions
          bar 5  beat 4.9  line 18  soften C3 from f to mf   saves  2.13
          bar 5  beat 4.9  line 19  soften E3 from mf to mp  saves  2.13

        With all of them, the roughness there is 2.30 points, which is 60.2% less.
        Take any that you like: each keeps at least half of its saving, whichever others you take.

        """,
    }
  })
}

test "a shift that would help a passage at the cost of the whole piece isn't suggested"
    with scenarios {
  bells_text = "C4 262 80 12\nD4 294 80 0.5\nC5 523 80 12\nC#5 554 80 12"
  score_text = """
    reach left C4 D5 stretch 14 travel 30
    reach right C4 D5 stretch 14 travel 30
    bar 1 beats 2 tempo 120
    2 C4 mf left
    2 D4 mf left
    bar 2
    1 C#5 ff right melody
    """
  with_files([("bells", bells_text), ("score", score_text)], () => {
    expect run_command("bells score --to 1 --only shift") == CommandResult {
      stdout: """
        2 notes in bar 1. Roughness there: 6.47 points.

        Roughest bars
                 written  revised  █ remains  ░ removed
          bar 1     6.47     6.47  ████████████████████████████████████████

        Bells responsible
          bar 1  100.0%  C4 with D4  262 Hz against 294 Hz

        No change to suggest.

        """,
    }
  })
}

test "a passage that the score lacks is refused, and nothing is printed or saved" with scenarios {
  with_five_bars(() => {
    (options, message) = each(
      ("--from 4 --to 3", "--from is after --to"),
      ("--from 3 --to 17", "the score has no bar 17"),
      ("--from 17 --to 3", "the score has no bar 17"),
      ("--from 6", "the score has no bar 6"),
      ("--to 0", "the score has no bar 0"),
      ("--from -9223372036854775808", "the score has no bar -9223372036854775808"),
    )
    outcome = run_command("bells score {options} --out gentler")
    expect outcome.exit_code == 2 and outcome.stdout == "" and outcome.stderr.contains(message)
    expect read_file("gentler") is none
  })
}

test "a passage goes by the bars' own numbers, wherever they start" with scenarios {
  with_five_bars(() => {
    write_file(
      "pickup",
      "reach h C3 C4 stretch 12 travel 9\nbar -1 beats 1 tempo 60 measure 1\n1 C3 f h\n"
        + "bar 0\n1 D3 f h\n1.5 E3 f h\nbar 1",
    )
    (options, opening) = each(
      ("--from -1 --to -1", "1 note in bar -1. "),
      ("--to 0", "3 notes in bars -1 to 0. "),
      ("--from 0", "2 notes in bars 0 to 1. "),
      ("--from 1", "0 notes in bar 1. "),
    )
    expect run_command("bells pickup {options}").stdout.starts_with(opening)
  })
}
