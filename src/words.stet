// What a line of the bells file, the score or the player's file says, as claims see it, and lemmas
// about its words.

// A line's words, up to any comment.
pub spec fn of(line: [u8]) -> List<List<u8>> { before_comment(line.word_list()) }

// Only a word that begins with # starts a comment, since F#4 has one inside it.
spec fn before_comment(all: [[u8]]) -> List<List<u8>> {
  all[..all.find_where(word => word.first() == '#') else all.size]
}

// Whether some text would be read as one word, and not as a comment.
pub spec fn is_word(text: [u8]) -> Bool {
  text.size > 0 and text[0] != '#' and every byte in text { not byte.is_space() }
}

proof fn of_blanks(text: [u8]) {
  require every byte in text { byte.is_space() }
  claim text.word_list().size == 0
}

// Two texts keep their words when they're joined, unless they meet in the middle of one.
proof fn of_joined(a: [u8], b: [u8]) {
  require a.size == 0 or b.size == 0 or a[a.size - 1].is_space() or b[0].is_space()
  claim (a + b).word_list() == a.word_list() + b.word_list()
  decreases a.size

  start = a.word_start(0)
  if start < a.size { of_joined(a[a.word_end(start + 1)..], b) }
}

// A word with blanks on either side is one of the words.
proof fn around(before: [u8], word: [u8], after: [u8]) {
  require word.size > 0, every byte in word { not byte.is_space() }
  require before.size == 0 or before[before.size - 1].is_space()
  require after.size == 0 or after[0].is_space()
  claim (before + word + after).word_list() == before.word_list() + [word] + after.word_list()
}

// A comment at the end of a line adds nothing to what it says.
pub proof fn of_commented(line: [u8], comment: [u8]) {
  claim of(line + "  # " + comment) == of(line)

  of_blanks("  ")
  of_joined(line, "  ")
  around(line + "  ", "#", " " + comment)
  prove line + "  # " + comment == (line + "  ") + "#" + (" " + comment)
}

// Nor do blanks at its end.
pub proof fn of_trimmed(line: [u8], end: Int) {
  require 0 <= end <= line.size, every byte in line[end..] { byte.is_space() }
  claim of(line[..end]) == of(line)

  of_joined(line[..end], line[end..])
}

// Putting a word and some padding in the place of another changes only that word.
pub proof fn of_replaced(line: [u8], start: Int, end: Int, word: [u8], padding: [u8]) {
  require 0 <= start < end <= line.size, is_word(word), every byte in padding { byte == ' ' }
  require every byte in line[start..end] { not byte.is_space() }
  require start == 0 or line[start - 1].is_space(), end == line.size or line[end].is_space()
  require line[..start].word_list().size < of(line).size
  claim of(line[..start] + word + padding + line[end..])
    == of(line).with_item_at(line[..start].word_list().size, word)

  around(line[..start], line[start..end], line[end..])
  of_blanks(padding)
  around(line[..start], word, padding + line[end..])
  prove (line[..start] + word + padding + line[end..]).word_list()
    == line.word_list().with_item_at(line[..start].word_list().size, word)
}

// From `previous`, some blanks lead to `start`, and the next word, if there's one, ends at `end`.
pub proof fn of_next(line: [u8], previous: Int, start: Int, end: Int) {
  require 0 <= previous <= start <= end <= line.size, start < end or end == line.size
  require previous == 0 or previous == line.size or line[previous].is_space()
  require every byte in line[previous..start] { byte.is_space() }
  require every byte in line[start..end] { not byte.is_space() }
  require end == line.size or line[end].is_space()
  claim line[..start].word_list() == line[..previous].word_list()
  claim line[..end].word_list().size == line[..previous].word_list().size + Int(start < end)
  claim line[..end].word_list().size <= line.word_list().size

  of_joined(line[..previous], line[previous..start])
  of_joined(line[..end], line[end..])
  if start < end { of_joined(line[..start], line[start..end]) }
}
