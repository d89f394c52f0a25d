// Follows the printed report as a player would, and sets what comes of it beside the plain sum.
import server/scenarios { read_file, run_command }
import ./commands { with_files }
import ./pieces { Piece }
import ./pitch
import ./plain
import ./score { Dynamic, Note }
import ./score_file
import ./voicing { Change }

// The words of each row under a heading.
fn rows_of(report: Str, heading: Str) -> List<List<Text>> {
  (_, some(rest)) = report.cut_text("{heading}\n") else return []
  rest.cut_text("\n\n").0.lines().map(line => line.words().map(word => copy word))
}

fn figure_after(report: Str, words: Str) -> Text {
  (report.cut_text(words).1 else panic("the report has that figure")).cut(' ').0
}

fn is_printed_as(figure: Str, points: F64) -> Bool {
  figure.to_float() is some(printed) and printed.is_near(points, 0.005_001 + 1e-11 * points)
}

// Reads a suggestion as the player would, and checks that it describes the note on its line.
fn follow(piece: Piece, row: [Text]) -> (Int, Change) {
  ["bar", bar, "beat", beat, "line", line, verb, bell, ..] = row else panic("it's a suggestion")
  i = piece.score.notes.find_where(note => line.to_int() == note.line) else panic("it's a note's")
  note = piece.score.notes[i]
  written = piece.score_text.lines()[note.line - 1].words().list()
  expect beat.to_float() == written[0].to_float() and bell == written[1] and not note.is_melody
  expect bar.to_int() == piece.score.bars.count(each => each.start <= note.onset)

  last = row[row.size - 3]
  (
    i,
    match verb {
      "soften" => Change.soften(Dynamic.from_name(last) else panic("it's a dynamic"))
      "shift" => Change.shift((pitch.parse(last) else panic("it's a bell")).0)
      else => Change.omit
    },
  )
}

fn plain_bar(piece: Piece, notes: [Note], number: Str) -> F64 {
  bar = piece.score.bars[(number.to_int() else panic("it's a bar's number")) - 1]
  (from, until) = (F64(bar.start), F64(bar.end))
  heard = plain.heard(plain.tones(piece.instrument, notes), from, until)
  plain.sum_pairs(heard, (a, b) => plain.pair_during(a, b, from, until))
}

fn any_piece(seed: u64) -> Piece {
  pieces.one_of(seed, [:ordinary(bars: 20, notes_per_bar: 5), :extreme(bars: 8)])
}

// The options have to name the piece's focus. In the report, the roughness as written comes after
// the first of `labels`, and as revised after the second.
fn check_as_a_player(piece: Piece, options: Str, labels: (Str, Str)) {
  (instrument, written) = (piece.instrument, piece.score.notes[..])
  (first, last) = (piece.focus.bars.start + 1, piece.focus.bars.end)
  from = F64(piece.score.bars[first - 1].start)
  until = if piece.focus.is_whole_piece() {
    F64.infinity()
  } else {
    F64(piece.score.bars[last - 1].end)
  }

  with_files([("bells", piece.bells_text), ("score", piece.score_text)], () => {
    report = run_command("bells score {options} --changes 99 --out gentler").stdout
    expect report.starts_with("{written.count(note => from <= F64(note.onset) < until)} note")

    suggestions = rows_of(report, "Suggestions")
    changes = suggestions.map(row => follow(piece, row))
    revised = plain.revise(written, changes)
    saved = read_file("gentler") else panic("it was saved")
    expect score_file.parse(saved, instrument).notes == revised

    saved_lines = saved.lines()
    for i, (note, change) in changes {
      // A new bell or dynamic is spelled the same in both.
      line = saved_lines[written[note].line - 1]
      expect change is :omit or line.words().has(suggestions[i][suggestions[i].size - 3])
    }

    var bar = 0
    for i, line in piece.score_text.lines() {
      bar += Int(line.starts_with("bar "))
      expect first <= bar <= last or saved_lines[i] == line
    }

    before = plain.during(instrument, written, from, until)
    expect is_printed_as(figure_after(report, labels.0), before)
    if not changes.is_empty() {
      after = plain.during(instrument, revised, from, until)
      expect is_printed_as(figure_after(report, labels.1), after)
    }

    for i, savings in plain.savings(instrument, written, changes, until) {
      expect is_printed_as(suggestions[i][suggestions[i].size - 1], savings.alone)
    }

    expect plain.savings(instrument, written, changes).all(each => each.at_worst > 0.0)
    for row in rows_of(report, "░ removed") {
      expect row[1].to_int() is some(number) and first <= number <= last
      expect is_printed_as(row[2], plain_bar(piece, written, row[1]))
      expect is_printed_as(row[3], plain_bar(piece, revised, row[1]))
    }
  })
}

test "a player who follows the report gets the saved score, and the plain sum's figures" (seed: u64)
    with scenarios {
  check_as_a_player(any_piece(seed), "--bars 4", ("Total roughness: ", "total is "))
}

test "a player who follows a passage's report gets the saved score, and the plain sum's figures" (
  seed: u64,
) with scenarios {
  piece = any_piece(seed).aimed_anywhere(seed)
  options = "--from {piece.focus.bars.start + 1} --to {piece.focus.bars.end}"
  check_as_a_player(piece, options, ("Roughness there: ", "there is "))
}
