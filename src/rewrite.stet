// Writes changes back into the score's own text, so that its layout and comments survive.
import ./lines
import ./score { Note }
import ./voicing { Revision }
import ./words

// Where these words come in a note's line.
const pitch_word = 1
const dynamic_word = 2

// `text` has to be what the revision's notes were read from.
pub fn apply(text: Str, revision: Revision) -> Text {
  var changed = List<Size>()
  for i, change in revision.changes {
    if change is not none { changed.push(i) }
  }

  changed.sort_by_int(i => revision.notes[i].line)
  var out = "", at = lines.start_of(text), number = 1
  out.reserve(text.size + changed.size * "# omitted: ".size + 1)
  for i in changed {
    note = revision.notes[i]
    start = at + size_of_lines(text.bytes[at..], note.line - number)
    add_lines(edit out, text[at..start])
    (line, rest) = text[start..].cut('\n')
    add_revised(
      edit out,
      if rest is none { line } else { line.trim_suffix("\r") },
      note,
      revision.played(i),
    )
    out.push('\n')
    (at, number) = (text.size - (rest?.size else 0), note.line + 1)
  }

  add_lines(edit out, text[at..])
  if not out.ends_with("\n") { out.push('\n') }
  out
}

fn size_of_lines(text: [u8], count: Int) -> Size {
  var size: Size = 0
  for _ in 0..count { size += text[size..].find_or_end('\n') + 1 }
  size
}

fn add_lines(edit out: Text, text: Str) {
  if text.has('\r') { out.add(text.replace("\r\n", "\n")) } else { out.add(text) }
}

// Whether a note's line, as it's saved, says just what it did before but for what's now played.
pub spec fn reads_as(saved: [u8], line: [u8], written: Note, played: Note?) -> Bool {
  note = played else return words.of(saved).is_empty()
  if note.pitch != written.pitch {
    has_word_replaced(saved, line, pitch_word, note.name())
  } else {
    has_word_replaced(saved, line, dynamic_word, note.dynamic.name)
  }
}

spec fn has_word_replaced(saved: [u8], line: [u8], position: Size, word: [u8]) -> Bool {
  position >= words.of(line).size or words.of(saved) == words.of(line).with_item_at(position, word)
}

fn add_revised(edit out: Text, line: Str, written: Note, played: Note?) {
  claim out.starts_with(old out) and reads_as(out[old out.size..], line, written, played)
  claim line.has('\n') or not out[old out.size..].has('\n')

  match played {
    none => {
      out.add("# omitted: {line}")
      proof words.of_comment("omitted: " + line)
    }
    some(note) if note.pitch != written.pitch =>
      add_replacing(edit out, line, pitch_word, note.name())
    some(note) => add_replacing(edit out, line, dynamic_word, note.dynamic.name)
  }
}

const blanks = ascii_set(" \t\r\n\u{c}")

// Returns where a word starts and ends.
fn find_word(line: Str, position: Size) -> (Size, Size) {
  claim result.0 <= result.1 <= line.size
  claim every byte in line.bytes[result.0..result.1] { not byte.is_space() }
  claim if position < line.word_list().size {
    result.0 < result.1
      and line.bytes[..result.0].word_list().size == position
      and (result.0 == 0 or line[result.0 - 1].is_space())
      and (result.1 == line.size or line[result.1].is_space())
  }

  var start: Size = 0, end: Size = 0
  for count in 0..position + 1 {
    invariant start <= end <= line.size
    invariant every byte in line.bytes[start..end] { not byte.is_space() }
    invariant if count == 0 { end == 0 } else { end == line.size or line[end].is_space() }
    invariant line.bytes[..end].word_list().size == min(count, line.word_list().size)
    invariant if 0 < count <= line.word_list().size {
      start < end
        and line.bytes[..start].word_list().size == count - 1
        and (start == 0 or line[start - 1].is_space())
    }

    spec previous = end
    start = line.skip(end, blanks)
    end = start + line[start..].find_in_or_end(blanks)
    proof words.of_next(line, previous, start, end)
  }

  (start, end)
}

fn add_replacing(edit out: Text, line: Str, position: Size, replacement: Str) {
  proved require words.is_word(replacement)
  claim out.starts_with(old out)
  claim has_word_replaced(out[old out.size..], line, position, replacement)
  claim line.has('\n') or not out[old out.size..].has('\n')

  (start, end) = find_word(line, position)
  out.add("{line[..start]}{replacement}")
  spec padded_from = out
  for _ in replacement.size..end - start {
    invariant out.starts_with(padded_from)
    invariant every byte in out.bytes[padded_from.size..] { byte == ' ' }

    out.push(' ')
  }

  spec padding = out.bytes[padded_from.size..]
  out.add("{line[end..]}  # was {line[start..end]}")
  spec revised = line.bytes[..start] + replacement + padding + line.bytes[end..]
  prove out.bytes[old out.size..] == revised + "  # " + ("was " + line.bytes[start..end])
  proof words.of_commented(revised, "was " + line.bytes[start..end])
  prove if position < words.of(line).size {
    words.of(revised) == words.of(line).with_item_at(position, replacement)
  } by {
    words.of_replaced(line, start, end, replacement, padding)
  }
}
