// Writes changes back into the score's own text, so that its layout and comments survive.
import ./lines
import ./score { Note }
import ./voicing { Revision }

// Where these words come in a note's line.
const pitch_word = 1
const dynamic_word = 2

// `text` has to be what the revision's notes were read from.
pub fn apply(text: Str, revision: Revision) -> Text {
  var changed = List<Size>()
  for i, change in revision.changes {
    if change is not none { changed.push(i) }
  }

  changed.sort_by_int(i => revision.notes[i].line)
  var out = "", at = lines.start_of(text), number = 1
  out.reserve(text.size + changed.size * "# omitted: ".size + 1)
  for i in changed {
    note = revision.notes[i]
    start = at + size_of_lines(text.bytes[at..], note.line - number)
    add_lines(edit out, text[at..start])
    (line, rest) = text[start..].cut('\n')
    add_revised(
      edit out,
      if rest is none { line } else { line.trim_suffix("\r") },
      note,
      revision.played(i),
    )
    out.push('\n')
    (at, number) = (text.size - (rest?.size else 0), note.line + 1)
  }

  add_lines(edit out, text[at..])
  if not out.ends_with("\n") { out.push('\n') }
  out
}

fn size_of_lines(text: [u8], count: Int) -> Size {
  var size: Size = 0
  for _ in 0..count { size += text[size..].find_or_end('\n') + 1 }
  size
}

fn add_lines(edit out: Text, text: Str) {
  if text.has('\r') { out.add(text.replace("\r\n", "\n")) } else { out.add(text) }
}

fn add_revised(edit out: Text, line: Str, written: Note, played: Note?) {
  match played {
    none => out.add("# omitted: {line}")
    some(note) if note.pitch != written.pitch =>
      add_replacing(edit out, line, pitch_word, note.name())
    some(note) => add_replacing(edit out, line, dynamic_word, note.dynamic.name)
  }
}

const blanks = ascii_set(" \t\r\u{c}")

fn add_replacing(edit out: Text, line: Str, position: Int, replacement: Str) {
  var start: Size = 0, end: Size = 0
  for _ in 0..=position {
    start = line.skip(end, blanks)
    end = start + line[start..].find_in_or_end(blanks)
  }

  out.add("{line[..start]}{replacement}")
  for _ in replacement.size..end - start { out.push(' ') }
  out.add("{line[end..]}  # was {line[start..end]}")
}
