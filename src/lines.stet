// What the bells file, the score and the player's file have in common: lines of words, and
// comments. A mistake in any input, even a piece, is described here too.
import ./pitch { Pitch, Spelling }
import ./words

// A mistake in an input file. It has no line if it's about the whole file.
pub data Mistake { line: Int?, message: Text }

pub data Line { number: Int, words: List<Str> }

// Where a text's first line starts, which is after any byte order mark.
pub fn start_of(text: Str) -> Size { text.size - text.trim_prefix("\u{feff}").size }

// Calls `handle` on each line that isn't blank or just a comment.
pub fn each_line<E>(text: Str, handle: fn(Line) fails E) {
  var line = Line { number: 0, words: [] }, at = start_of(text)
  while at < text.size {
    start = at
    at = line.advance(text, start)
    line.refuse_bare_cr(text.bytes[start..at - 1])
    if not line.words.is_empty() { handle(line) }
  }
}

// Becomes the line that starts at `start`, and returns where the next one does.
pub inline fn Line.advance(edit self, text: Str, start: Size) -> Size {
  from text
  claim @number == old @number + 1 and result == start + text.bytes[start..].find_or_end('\n') + 1
  claim @words.map(word => word.bytes) == words.of(text.bytes[start..result - 1])

  end = start + text.bytes[start..].find_or_end('\n')
  @number += 1
  @words.clear()
  add_words(edit @words, text[start..end])
  end + 1
}

inline fn add_words(edit found: List<Str>, line: Str) {
  from line

  for word in line.words() {
    if word[0] == '#' { break }
    found.push(word)
  }
}

// A line's comment, which is empty if it has none.
pub fn comment_of(line: [u8]) -> [u8] {
  for at, byte in line {
    if byte == '#' and (at == 0 or line[at - 1].is_space()) { return line[at..] }
  }

  []
}

// Where any words are allowed, a line that came after a bare CR would be taken for more of them.
pub fn Line.refuse_bare_cr(self, part: [u8]) {
  if part.trim().has('\r') {
    fail @mistake("lines have to end in LF or CR LF, and not in CR alone")
  }
}

pub fn Line.mistake(self, message: Str) -> Mistake { Mistake { line: @number, message } }

// The mistake of writing `word` where `wanted` should be.
pub fn Line.expected(self, wanted: Str, word: Str) -> Mistake {
  @mistake("expected {wanted}, but found \"{word}\"")
}

pub fn Line.pitch(self, word: Str) -> (Pitch, Spelling) {
  pitch.parse(word) else fail @expected("a note from C0 to G9, such as F#4 or Bb3", word)
}
