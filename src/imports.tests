// Runs the command with --import.
import server/scenarios { CommandResult, check_all_or_nothing, read_file, run_command, write_file }
import ./arranger
import ./commands { ode, with_example, with_files }
import ./sheet { backward_sign, barline, dynamic, ending, forward_sign, note, tempo }

const samples: [(Str, [u8])] = embed "../test/pieces/"

fn sample(name: Str) -> Text {
  (samples.first_where(each => each.0 == name) else panic("it's in the folder")).1.utf8_lossy()
}

fn with_piece(name: Str, scene: fn()) {
  with_files(
    [
      ("bells", sample("bells.txt")),
      ("player", sample("player.txt")),
      ("piece", sample("{name}.musicxml")),
    ],
    scene,
  )
}

test "a piece is imported as a score, which the command then accepts" with scenarios {
  name = each("rhythms", "chords", "ending-marks", "repeats")
  with_piece(name, () => {
    expect run_command("bells player --import piece")
      == CommandResult { stdout: sample("{name}.txt") }
    expect run_command("bells player --import piece --out score") == CommandResult {}
    expect read_file("score") == sample("{name}.txt") and run_command("bells score").exit_code == 0
  })
}

test "a first ending with no second gives two passes" with scenarios {
  with_piece("lone-ending", () => {
    write_file("bells", "A4 440 75 1 prime\nC5 523 74 1 prime\nE5 659 73 1 prime\n")
    write_file("player", "reach right A4 C6 stretch 5 travel 30\nvoice 1 right melody\n")
    expect run_command("bells player --import piece")
      == CommandResult { stdout: sample("lone-ending.txt") }
  })
}

test "a note that nothing holds is struck, in spite of its tie stop" with scenarios {
  (name, stderr) =
    each(("ties", "clash: piece: measure 1: left out grace notes\n"), ("tied-repeat", ""))
  with_piece(name, () => {
    expect run_command("bells player --import piece")
      == CommandResult { stdout: sample("{name}.txt"), stderr }
  })
}

test "what's left out is named on standard error" with scenarios {
  with_piece("dynamics", () => {
    expect run_command("bells player --import piece") == CommandResult {
      stdout: sample("dynamics.txt"),
      stderr: "clash: piece: measure 2: left out other dynamics, grace notes, ornaments\n",
    }
  })
}

test "a refusal names the file and the place, and prints and saves nothing" with scenarios {
  (name, message) = each(
    ("missing-bell", "piece:15: measure 2: the instrument has no C#3"),
    ("slowing", "piece:11: measure 1: the tempo changes inside the measure"),
  )
  with_piece(name, () => {
    expect run_command("bells player --import piece{each("", " --out score")}")
      == CommandResult { exit_code: 1, stderr: "clash: {message}\n" }
    expect read_file("score") is none
  })
}

// Imports a melody for the right hand. Each measure starts on a new line.
fn import_melody(measures: [Text], expected: CommandResult) {
  bells = "C5 523 74 1 prime\nD5 587 74 1 prime\nE5 659 73 1 prime\nG5 784 72 1 prime"
  player = "reach right C5 C6 stretch 5 travel 30\nvoice 1 right melody"
  piece = sheet.piece(measures.map(measure => measure[..]))
  with_files([("bells", bells), ("player", player), ("piece", piece)], () => {
    expect run_command("bells player --import piece") == expected
  })
}

fn first_ending(written: Str) -> Text {
  closing = barline("right", ending("1", "stop") + backward_sign(""))
  barline("left", ending("1", "start")) + written + closing
}

fn second_ending(written: Str) -> Text {
  barline("left", ending("2", "start")) + written + barline("right", ending("2", "discontinue"))
}

test "after an opening first ending, the rest of the piece keeps its tempo" with scenarios {
  opening = first_ending(tempo("72") + dynamic("pp") + note("C5"))
  import_melody([opening, second_ending(note("D5")), note("E5")], CommandResult {
    stdout: """
      reach right C5 C6 stretch 5 travel 30
      bar 1 beats 1 tempo 72 measure 1
      1 C5 pp right melody
      bar 2 beats 1 tempo 72 measure 2
      1 D5 mf right melody
      bar 3 beats 1 tempo 72 measure 3
      1 E5 mf right melody

      """,
  })
}

test "a forward sign on a new first ending starts a section of its own" with scenarios {
  measures = [
    tempo("60") + note("C5"),
    first_ending(note("D5")),
    barline("left", forward_sign) + first_ending(note("E5")),
    second_ending(note("G5")),
  ]
  import_melody(measures, CommandResult {
    stdout: """
      reach right C5 C6 stretch 5 travel 30
      bar 1 beats 1 tempo 60 measure 1
      1 C5 mf right melody
      bar 2 beats 1 tempo 60 measure 2
      1 D5 mf right melody
      bar 3 beats 1 tempo 60 measure 1
      1 C5 mf right melody
      bar 4 beats 1 tempo 60 measure 3
      1 E5 mf right melody
      bar 5 beats 1 tempo 60 measure 4
      1 G5 mf right melody

      """,
  })
}

test "a missing bell after a repeat is refused at its own line of the piece" with scenarios {
  thrice = tempo("60") + note("C5") + note("D5") + barline("right", backward_sign("3"))
  import_melody([thrice, note("E5") + "\n" + note("F5"), note("G5")], CommandResult {
    exit_code: 1,
    stderr: "clash: piece:3: measure 2: the instrument has no F5\n",
  })
}

test "a voice with no line is refused before a nested repeat that comes earlier" with scenarios {
  (opening, closing) = (barline("left", forward_sign), barline("right", backward_sign("")))
  measures = [
    opening + tempo("60") + note("C5"),
    opening + note("D5") + closing,
    note("E5", 6, sheet.voice(2)) + closing,
  ]
  import_melody(measures, CommandResult {
    exit_code: 1,
    stderr: "clash: piece:3: measure 3: the player's file has no line for voice 2\n",
  })
}

test "a compressed piece and a wrong player's file are mistakes in those files" with scenarios {
  with_piece("chords", () => {
    write_file("piece.mxl", concat(["PK", [3, 4, 0x9c, 0xff]]))
    write_file("ode", ode)
    expect run_command("bells player --import piece.mxl") == CommandResult {
      exit_code: 1,
      stderr: "clash: piece.mxl: expected uncompressed MusicXML, but this isn't text\n",
    }

    outcome = run_command("bells ode --import piece")
    expect outcome.exit_code == 1 and outcome.stderr.starts_with("clash: ode:")
    expect run_command("bells player --import absent").exit_code == 2
  })
}

test "an import takes no other option, even at its default, and overwrites no input"
    with scenarios {
  option = each(
    "--changes 3",
    "--changes 10",
    "--bars 5",
    "--only omit",
    "--from 1",
    "--to 1",
    "--out bells",
    "--out player",
    "--out ./piece",
  )
  with_piece("chords", () => {
    outcome = run_command("bells player --import piece {option}")
    expect outcome.exit_code == 2 and outcome.stdout == ""
    expect read_file("bells") == sample("bells.txt") and read_file("player") == sample("player.txt")
    expect read_file("piece") == sample("chords.musicxml")
  })
}

test "whatever fails, the imported score is saved whole or not at all" with scenarios {
  with_piece("chords", () => {
    write_file("score", "an earlier version")
    check_all_or_nothing("bells player --import piece --out score")
  })
}

test "any piece is imported as the plain rules say, and the command accepts the score" (seed: u64)
    with scenarios {
  arrangement = arranger.generate(seed)
  with_files(
    [("bells", arranger.bells_text), ("player", arranger.player_text), ("piece", arrangement.xml)],
    () => {
      expect run_command("bells player --import piece --out score").exit_code == 0
      expect read_file("score") == arrangement.score and run_command("bells score").exit_code == 0
    },
  )
}

const chime: [u8] = embed "../examples/chime.musicxml"
const chime_player: [u8] = embed "../examples/player.txt"

test "the example's import" with scenarios {
  with_example(() => {
    write_file("chime", chime)
    write_file("player", chime_player)
    expect run_command("bells player --import chime").stdout == """
      reach right G4 C6 stretch 5 travel 30
      reach feet C3 G4 stretch 12 travel 15
      bar 1 beats 2 tempo 96 measure 1
      1 C3 f feet
      1 E5 f right melody
      2.5 Bb4 f right melody
      bar 2 beats 2 tempo 96 measure 1
      1 C3 f feet
      1 E5 f right melody
      2.5 Bb4 f right melody

      """
  })
}
