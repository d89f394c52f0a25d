import random
import ./candidates { Kind }
import ./pieces { Piece }
import ./pitch
import ./plain
import ./score_file
import ./voicing

test "only the changed words differ, and each change leaves a comment" {
  opening = "reach f C3 C6 stretch 30 travel 9\nbar 1 beats 4 tempo 60  # slow\n\n"
  piece = pieces.of(
    "Eb4 311 0 9\nEb5 622 0 9",
    "{opening}3 Eb4 mp f\n 2\tEb4 f f #ß\n1 Eb4 mp  f\n4 Eb4 f f melody",
  )
  var revision = Revision(piece.instrument, piece.score)
  revision.add(0, :soften(:p))
  revision.add(1, :shift(75))
  revision.add(2, :omit)

  expect apply(piece.score_text, revision)
    == "{opening}# omitted: 3 Eb4 mp f\n 2\tEb5 f f #ß  # was Eb4\n1 Eb4 p   f  # was mp\n"
      + "4 Eb4 f f melody\n"
}

test "a changed line loses its CRs only if one would be inside its comment" {
  (written, softened, omitted) = each(
    ("1 C4 f h # x\r", "1 C4 mf h # x  # was f", "# omitted: 1 C4 f h # x\r"),
    ("1 C4 f h\r", "1 C4 mf h\r  # was f", "# omitted: 1 C4 f h\r"),
    ("\r1 C4\rf h", "\r1 C4\rmf h  # was f", "# omitted: 1 C4 f h"),
  )
  (change, saved) = each((voicing.Change.soften(:mf), softened), (voicing.Change.omit, omitted))
  opening = "reach h C3 C6 stretch 30 travel 9\nbar 1 beats 4 tempo 60\n"
  piece = pieces.of("C4 262 0 9", opening + written)
  var revision = Revision(piece.instrument, piece.score)
  revision.add(0, change)
  expect apply(piece.score_text, revision) == "{opening}{saved}\n"
}

fn check_read_back(piece: Piece) {
  found = piece.advise(Kind.all, 99)
  read_back = score_file.parse(apply(piece.score_text, found.revision), piece.instrument)
  changes = pieces.changes_of(found.suggestions)

  expect read_back.bars == piece.score.bars
  expect read_back.notes == plain.revise(piece.score.notes, changes)
  performance = found.performance()
  played = List.filled_by(piece.score.notes.size, i => performance.note(i))
  expect read_back.notes == played.filter_map(note => note)
}

test "the rewritten score reads back as the written one with the suggestions taken" (seed: u64) {
  check_read_back(pieces.generate(seed, bar_count: 6, notes_per_bar: 6))
}

// Splits the text into lines and words, and puts them together again.
fn plain_apply(text: Str, revision: Revision) -> Text {
  var rows: List<Text> = text.lines().map(line => copy line)
  for i, note in revision.notes {
    edit row = rows[note.line - 1]
    match revision.changes[i] {
      none => {}
      some(:omit) if row.trim_end().has('\r') =>
        row = "# omitted: {row.trim().split('\r').list().join(" ")}"
      some(:omit) => row = "# omitted: {row}"
      some(:shift(key)) => row = replace_word(row, 1, pitch.name(key, note.spelling))
      some(:soften(dynamic)) => row = replace_word(row, 2, dynamic.name)
    }
  }

  rows.join("\n") + "\n"
}

fn replace_word(row: Str, position: Int, replacement: Str) -> Text {
  words = row.words().list()
  has_comment = words.any(word => word[0] == '#')
  line = if has_comment and row[row.trim_end().size..].has('\r') { row.trim_end() } else { row }
  var end: Size = 0
  for word in words[..position + 1] {
    end += (line[end..].find_bytes(word) else panic("a line holds its words")) + word.size
  }

  replaced = words[position]
  "{line[..end - replaced.size]}{replacement.pad_end(replaced.size)}{line[end..]}  # was {replaced}"
}

// A piece whose score has any spacing, comments and line endings that the reader accepts.
fn untidy(seed: u64) -> Piece {
  tidy = pieces.generate(seed, bar_count: 6, notes_per_bar: 6)
  var rng = random.new(seed), text: Text = ["", "\u{feff}"][rng.below(2)]
  for i, line in tidy.score_text.lines() {
    if i > 0 {
      text.add(["\n", "\r\n", "\n\n", "\r\n\r\n", "\r\r\n\t", "\n\r", "\r \n"][rng.below(7)])
    }

    text.add(line.replace(" ", [" ", "  ", "\t", "\u{c}", " \r", "\r"][rng.below(6)]))
    text.add(["", "", " # ß", "\r#", "\t# a note  "][rng.below(5)])
  }

  text.add(["", "\n", "\r", "\r\n", "\n\n", "\n\r"][rng.below(6)])
  Piece { ..tidy, score: score_file.parse(text, tidy.instrument), score_text: text }
}

test "any layout is rewritten as the plain way does it" (seed: u64) {
  piece = untidy(seed)
  revision = piece.advise(Kind.all, 99).revision
  expect apply(piece.score_text, revision) == plain_apply(piece.score_text, revision)
}

test "whatever its layout, the saved score is accepted, with each note on its line" (seed: u64) {
  check_read_back(untidy(seed))
}
