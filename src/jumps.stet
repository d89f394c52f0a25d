// Finds a jump in a direction's words, which is all that some programs write of one.
import unicode

const names = ["dacapo", "dalsegno", "tocoda", "dc", "ds"]

// Whether a jump's name stands anywhere in the words, with no letter just before or after it.
pub fn is_named_in(words: Str) -> Bool {
  chars = words.lower_ascii().char_list()
  for start, char in chars {
    if is_filler(char) or is_letter_at(chars, start - 1) { continue }
    for name in names {
      if end_of(name, chars, start) is some(end) and not is_letter_at(chars, end) { return true }
    }
  }

  false
}

// Where the name ends, if it's spelled out from `start` on.
fn end_of(name: Str, chars: [Char], start: Size) -> Size? {
  var at = start
  for letter in name.chars {
    while chars.get(at) is some(char) and is_filler(char) { at += 1 }
    if chars.get(at) != letter { return none }
    at += 1
  }

  at
}

// Unicode doesn't count the spaces that have no width as white space.
fn is_filler(char: Char) -> Bool {
  char.is_space() or char is '.' | '\u{180e}' | '\u{200b}' | '\u{2060}' | '\u{feff}'
}

fn is_letter_at(chars: [Char], at: Int) -> Bool {
  chars.get(at) is some(char) and unicode.is_letter(char)
}
