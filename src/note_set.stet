// A set of a score's notes, in which it's quick to find those near a given one.
import masks
import ./score { Microseconds, Note }

// Each word has a bit for each of 64 notes in a row.
pub type NoteSet { words: List<u64> }

pub fn NoteSet.new(notes: [Note]) -> NoteSet {
  NoteSet { words: List.filled(notes.size.ceil_div(64), 0) }
}

inline fn bit(note: Size) -> u64 { u64(1) << (note % 64) }

pub inline fn NoteSet.has(self, note: Size) -> Bool { (@words[note / 64] & bit(note)) != 0 }

pub inline fn NoteSet.add(edit self, note: Size) { @words[note / 64] |= bit(note) }

pub inline fn NoteSet.remove(edit self, note: Size) { @words[note / 64] &= ~bit(note) }

// Whether `test` is true of every other member that's struck within `radius` of `center`. It goes
// outward, first through the earlier notes and then the later ones, and stops at the first false.
pub inline fn NoteSet.all_near(
  self,
  notes: [Note],
  center: Size,
  radius: Microseconds,
  test: fn(Size) -> Bool,
) -> Bool {
  (onset, home) = (notes[center].onset, center / 64)
  var word = home, bits = @words[home] & (bit(center) - 1)
  loop {
    if bits != 0 {
      note = word * 64 + 63 - bits.leading_zeros()
      if onset - notes[note].onset > radius { break }
      if not test(note) { return false }
      bits ^= bit(note)
    } else {
      if word == 0 or onset - notes[word * 64].onset > radius { break }
      word -= 1
      bits = @words[word]
    }
  }

  (word, bits) = (home, @words[home] & ~(bit(center) | (bit(center) - 1)))
  loop {
    if bits != 0 {
      note = word * 64 + masks.first_set_bit(bits)
      if notes[note].onset - onset > radius { return true }
      if not test(note) { return false }
      bits = masks.clear_first_set_bit(bits)
    } else {
      word += 1
      if word == @words.size or notes[word * 64].onset - onset > radius { return true }
      bits = @words[word]
    }
  }
}
