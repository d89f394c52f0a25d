// Writes changes back into the score's own text, so that its layout and comments survive.
import ./lines
import ./score { Note }
import ./voicing { Revision }
import ./words

// Where these words come in a note's line.
const pitch_word = 1
const dynamic_word = 2

// `text` has to be what the revision's notes were read from.
pub fn apply(text: Str, revision: Revision) -> Text {
  claim is_saved_as(result.parts('\n'), text.lines(), revision)

  // The player finds the melody just as they wrote it.
  claim every note in revision.notes {
    if note.is_melody and 0 < note.line <= text.lines().size {
      result.parts('\n')[note.line - 1] == text.lines()[note.line - 1]
    }
  }

  rows = text.lines()
  changed = changed_by_line(revision, rows.size)
  var out = ""
  out.reserve(text.size + changed.count(i => i is not none) * "# omitted: ".size + 1)
  for at, row in rows {
    invariant is_saved_as(out.parts('\n'), rows[..at], revision)

    spec before = out
    if changed[at] is some(i) {
      add_revised(edit out, row, revision.notes[i], revision.played(i))
    } else {
      out.add(row)
    }

    spec saved = out.bytes[before.size..]
    out.push('\n')
    proof one_more_line(before, saved)
  }

  out
}

// No line is added, lost or moved, and each ends in LF. A changed note's line says what's now
// played, and every other line is as it was, letter for letter.
pub spec fn is_saved_as(saved: [[u8]], written: [Str], revision: Revision) -> Bool {
  saved.size == written.size + 1
    and saved[written.size].is_empty()
    and every at, line in written { is_line_saved_as(saved[at], line, at + 1, revision) }
}

spec fn is_line_saved_as(saved: [u8], line: [u8], number: Int, revision: Revision) -> Bool {
  (saved == line
      or any i, note in revision.notes { note.line == number and revision.changes[i] is not none })
    and every i, note in revision.notes {
      if note.line == number {
        if revision.changes[i] is none {
          saved == line
        } else {
          reads_as(saved, line, note, revision.played(i))
        }
      }
    }
}

proof fn one_more_line(text: [u8], line: [u8]) {
  require text.is_empty() or text[text.size - 1] == '\n', not line.has('\n')
  claim (text + line + "\n").parts('\n')
    == text.parts('\n').without(text.parts('\n').size - 1) + [line, []]
}

// For each line, the index of the changed note that's on it.
fn changed_by_line(revision: Revision, line_count: Size) -> List<Size?> {
  claim result.size == line_count
  claim every at, found in result {
    if found is some(i) {
      i < revision.notes.size
        and revision.notes[i].line == at + 1
        and revision.changes[i] is not none
    }
  }

  claim every i, change in revision.changes {
    change is none
      or (0 < revision.notes[i].line <= line_count and result[revision.notes[i].line - 1] == i)
  }

  var changed: List<Size?> = List.filled(line_count, none)
  for i, change in revision.changes {
    if change is not none { changed[revision.notes[i].line - 1] = i }
  }

  changed
}

// Whether a note's line, as it's saved, says just what it did before but for what's now played.
// Its words are a beat, a bell, a dynamic and a limb. This counts them apart from the code.
pub spec fn reads_as(saved: [u8], line: [u8], written: Note, played: Note?) -> Bool {
  note = played else return words.of(saved).is_empty()
  if note.pitch != written.pitch {
    has_word_replaced(saved, line, 1, note.name())
  } else {
    has_word_replaced(saved, line, 2, note.dynamic.name)
  }
}

spec fn has_word_replaced(saved: [u8], line: [u8], position: Size, word: [u8]) -> Bool {
  position >= words.of(line).size or words.of(saved) == words.of(line).with_item_at(position, word)
}

fn add_revised(edit out: Text, line: Str, written: Note, played: Note?) {
  claim out.starts_with(old out) and reads_as(out[old out.size..], line, written, played)
  claim line.has('\n') or not out[old out.size..].has('\n')

  match played {
    none => out.add("# omitted: {as_comment(line)}")
    some(note) if note.pitch != written.pitch =>
      add_replacing(edit out, before_more_comment(line), pitch_word, note.name())
    some(note) =>
      add_replacing(edit out, before_more_comment(line), dynamic_word, note.dynamic.name)
  }
}

// The reader takes a CR for a blank, except inside a comment, where it's refused. So a line that
// becomes a comment can only keep those at its end.
fn as_comment(line: Str) -> Text {
  if line.trim_end().has('\r') { line.trim().replace("\r", " ") } else { line }
}

// And a comment that's added to can't keep those either.
fn before_more_comment(line: Str) -> Str {
  claim words.of(result) == words.of(line)

  if not lines.comment_of(line).has('\r') { return line }
  trimmed = line.trim_end()
  proof words.of_trimmed(line, trimmed.size)
  trimmed
}

const blanks = ascii_set(" \t\r\n\u{c}")

// Returns where a word starts and ends.
fn find_word(line: Str, position: Size) -> (Size, Size) {
  claim result.0 <= result.1 <= line.size
  claim every byte in line.bytes[result.0..result.1] { not byte.is_space() }
  claim if position < line.word_list().size {
    result.0 < result.1
      and line.bytes[..result.0].word_list().size == position
      and (result.0 == 0 or line[result.0 - 1].is_space())
      and (result.1 == line.size or line[result.1].is_space())
  }

  var start: Size = 0, end: Size = 0
  for count in 0..position + 1 {
    invariant line.bytes[..end].word_list().size == min(count, line.word_list().size)
    invariant if 0 < count <= line.word_list().size {
      start < end
        and line.bytes[..start].word_list().size == count - 1
        and (start == 0 or line[start - 1].is_space())
    }

    spec previous = end
    start = line.skip(end, blanks)
    end = start + line[start..].find_in_or_end(blanks)
    proof words.of_next(line, previous, start, end)
  }

  (start, end)
}

fn add_replacing(edit out: Text, line: Str, position: Size, replacement: Str) {
  proved require words.is_word(replacement)
  claim out.starts_with(old out)
  claim has_word_replaced(out[old out.size..], line, position, replacement)
  claim line.has('\n') or not out[old out.size..].has('\n')

  (start, end) = find_word(line, position)
  out.add("{line[..start]}{replacement}")
  spec padded_from = out
  for _ in replacement.size..end - start { out.push(' ') }

  spec padding = out.bytes[padded_from.size..]
  out.add("{line[end..]}  # was {line[start..end]}")
  spec revised = line.bytes[..start] + replacement + padding + line.bytes[end..]
  proof words.of_commented(revised, "was " + line.bytes[start..end])
  prove if position < words.of(line).size {
    words.of(revised) == words.of(line).with_item_at(position, replacement)
  } by {
    words.of_replaced(line, start, end, replacement, padding)
  }
}
