// Note names, such as C4, F#5 and Bb3.

// A MIDI note number, from C0 to G9. Middle C, which is C4, is 60.
pub type Pitch = u8 where 12 <= it <= 127

// The size of a list that's indexed by pitch.
pub const count = 128

pub const lowest = 12

pub const octave = 12

// How a black key is written.
pub type Spelling = sharp | flat

const sharp_names = ["C", "C#", "D", "D#", "E", "F", "F#", "G", "G#", "A", "A#", "B"]
const flat_names = ["C", "Db", "D", "Eb", "E", "F", "Gb", "G", "Ab", "A", "Bb", "B"]

pub table semitones_above_c(letter: u8) -> Int? {
  'C'  => 0
  'D'  => 2
  'E'  => 4
  'F'  => 5
  'G'  => 7
  'A'  => 9
  'B'  => 11
  else => none
}

pub fn parse(word: Str) -> (Pitch, Spelling)? {
  (letter, accidental, digit) = match word.bytes {
    [first, last] => (first, 0, last)
    [first, '#', last] => (first, 1, last)
    [first, 'b', last] => (first, -1, last)
    else => return none
  }

  c_below = (Int(try digit.to_digit(10)) + 1) * octave
  pitch = try Pitch.of(c_below + (try semitones_above_c(letter)) + accidental)
  (pitch, if accidental < 0 { :flat } else { :sharp })
}

fn all_names(names: [Str]) -> List<Text> {
  List.filled_by(count, key => "{names[key % octave]}{key / octave - 1}")
}

const names_with_sharps = all_names(sharp_names)
const names_with_flats = all_names(flat_names)

pub fn name(pitch: Pitch, spelling: Spelling) -> Str {
  if spelling is :flat { names_with_flats[pitch] } else { names_with_sharps[pitch] }
}

test parse {
  "C4"  => (60, :sharp)
  "F#5" => (78, :sharp)
  "Bb3" => (58, :flat)
  "Cb4" => (59, :flat)
  "Cb0" => none
  "G#9" => none
  "H4"  => none
  "C"   => none
  "C#"  => none
}

test "every name reads back as its pitch" {
  pitch = Pitch(each(12..=127))
  expect parse(name(pitch, each(Spelling.all))) is some((found, _)) and found == pitch
}
