// Writes changes back into the score's own text, so that its layout and comments survive.
import ./lines
import ./score { Note }
import ./voicing { Revision }

// Where these words come in a note's line.
const pitch_word = 1
const dynamic_word = 2

// `text` has to be what the revision's notes were read from.
pub fn apply(text: Str, revision: Revision) -> Text {
  var rows: List<Text> = text.lines().map(line => copy line)
  for i, note in revision.notes {
    row = note.line - 1
    rows[row] = revised_line(rows[row], note, revision.played(i))
  }

  rows.join("\n") + "\n"
}

fn revised_line(line: Str, written: Note, played: Note?) -> Text {
  note = played else return "# omitted: {line}"
  if note.pitch != written.pitch { return replace_word(line, pitch_word, note.name()) }
  if note.dynamic != written.dynamic { return replace_word(line, dynamic_word, note.dynamic.name) }
  line
}

fn replace_word(line: Str, position: Int, replacement: Str) -> Text {
  words = lines.words_of(line)
  var end: Size = 0
  for word in words[..position + 1] {
    end += (line[end..].find_bytes(word) else panic("a line holds its words")) + word.size
  }

  replaced = words[position]
  "{line[..end - replaced.size]}{replacement.pad_end(replaced.size)}{line[end..]}  # was {replaced}"
}
