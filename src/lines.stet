// What the bells file and the score have in common: lines of words, comments and mistakes.
import ./pitch { Pitch, Spelling }

// A mistake in an input file. It has no line if it's about the whole file.
pub data Mistake { line: Int?, message: Text }

pub data Line { number: Int, words: List<Str> }

// Calls `handle` on each line that isn't blank or just a comment.
pub fn each_line<E>(text: Str, handle: fn(Line) fails E) {
  for index, line in text.lines() {
    words = words_of(line)
    if not words.is_empty() { handle(Line { number: index + 1, words }) }
  }
}

// Only a word that begins with # starts a comment, since F#4 has one inside it.
pub fn words_of(line: Str) -> List<Str> {
  var words = List<Str>()
  for word in line.words() {
    if word.starts_with("#") { break }
    words.push(word)
  }

  words
}

pub fn Line.mistake(self, message: Str) -> Mistake { Mistake { line: @number, message } }

// The mistake of writing `word` where `wanted` should be.
pub fn Line.expected(self, wanted: Str, word: Str) -> Mistake {
  @mistake("expected {wanted}, but found \"{word}\"")
}

pub fn Line.pitch(self, word: Str) -> (Pitch, Spelling) {
  pitch.parse(word) else fail @expected("a note from C0 to G9, such as F#4 or Bb3", word)
}

test words_of {
  "  F#4\t1 #loud  x" => ["F#4", "1"]
  "# a comment"       => []
}
