// The score's text format, which README.md describes.
must only panic explicitly

import masks
import ./instrument { Instrument }
import ./lines { Line, Mistake }
import ./memo { Key, Memo }
import ./pitch
import ./score {
  Bar, Beats, Dynamic, Limb, MeasureName, Microseconds, Note, Score, Stretch, Tempo, Travel,
  have_own_lines,
}

type Reader {
  limbs: Map<Text, Limb> = Map(),
  bars: List<Bar> = [],
  notes: List<Note> = [],
  // The current bar's, which later bars keep unless they give their own.
  meter: Meter? = none,
  bar_start: Size = 0,  // the index of the current bar's first note
  // By pitch, the latest onset so far. A strike that's later still can't be a repeat.
  latest: [Int; pitch.count] = [-1; pitch.count],
  // The line of each of the current bar's first strikes, by its onset and pitch. It's only caught
  // up when a strike may be a repeat.
  struck: Map<(Int, Int), Int> = Map(),
  // What a note's line was read as, by its first word and by the rest of it.
  beats: Memo<Beats> = Memo(),
  strikes: Memo<Note> = Memo(),
}
  claim @bar_start + @struck.size <= @notes.size

  // So any beat of the current bar comes at a time that can be counted.
  claim if (@bars.last(), @meter) is (some(bar), some(meter)) {
    bar.end == bar.start + meter.duration(meter.beats)
  }

// Whether each note comes from a line of its own, and none from after `last`.
spec fn are_read_by(notes: [Note], last: Int) -> Bool {
  have_own_lines(notes) and every note in notes { note.line <= last }
}

type BarLength = Beats where 0 < it <= 1000

// Even at the fastest, different beats fall on different microseconds.
type BarTempo = Tempo where 1 <= it <= 1000

data Meter { beats: BarLength, tempo: BarTempo }

inline fn Meter.has(self, beat: Beats) -> Bool { 1 <= beat < @beats + 1 }

inline fn Meter.duration(self, beats: Beats) -> Int { score.duration(beats, @tempo) }

pub fn parse(text: Str, instrument: Instrument) -> Score {
  var reader = Reader {}, line = Line { number: 0, words: [] }, at = lines.start_of(text)
  reader.notes.reserve_exact(text.bytes.count(byte => byte == '\n') + 1)
  while at < text.size {
    invariant are_read_by(reader.notes, line.number)

    at = reader.add_familiar_notes(text, at, edit line.number)
    if at == text.size { break }

    start = at
    at = line.advance(text, start)
    line.refuse_bare_cr(lines.comment_of(text.bytes[start..at - 1]))
    match line.words.first() else continue {
      "reach" => add_limb(edit reader.limbs, line)
      "bar" => reader.add_bar(line)
      else => {
        (beat, note) = reader.add_note(line, instrument)
        if halves_at(text, start) is some(halves) and halves.first_size == line.words[0].size {
          reader.beats.put(halves.first, beat)
          reader.strikes.put(halves.rest, note)
        }
      }
    }
  }

  if reader.bars.is_empty() { fail Mistake { line: none, message: "there are no bars" } }
  reader.close_bar()
  Score(reader.bars, reader.notes)
}

// A short line, as its first word and all that follows, including the line's end.
type Halves { first: Key, first_size: Size, rest: Key, next_line: Size }

const blanks = ascii_set(" \t")

inline fn halves_at(text: [u8], line_start: Size) -> Halves? {
  start = if text[line_start] > ' ' { line_start } else { text.skip(line_start, blanks) }
  bytes = try text.slice(start, start + 2 * memo.longest)
  first_size = Int(masks.bitmask_x32(k => bytes[k] <= ' ').trailing_zeros())
  rest = bytes[first_size..][..memo.longest]
  line_ends = masks.bitmask_x32(k => rest[k] == '\n')
  if line_ends == 0 or first_size == memo.longest { return none }

  rest_size = Int(line_ends.trailing_zeros()) + 1
  Halves {
    first: memo.key_of(bytes[..memo.longest], first_size),
    first_size,
    rest: memo.key_of(rest, rest_size),
    next_line: start + first_size + rest_size,
  }
}

// Adds the notes of the lines from `start` on, for as long as both halves of each have been read
// before and it plainly has no mistake. Returns where the first other line starts.
simd fn Reader.add_familiar_notes(
  edit self,
  text: [u8],
  start: Size,
  edit line_number: Int,
) -> Size {
  claim if are_read_by(old @notes, old line_number) { are_read_by(@notes, line_number) }

  (some(bar), some(meter)) = (@bars.last(), @meter) else return start
  var at = start
  while at < text.size {
    halves = halves_at(text, at) else break
    beat = @beats.get(halves.first) else break
    like = @strikes.get(halves.rest) else break
    if not meter.has(beat) { break }

    onset = bar.start + meter.duration(beat - 1)
    if onset <= @latest[like.pitch] { break }
    line_number += 1
    @latest[like.pitch] = onset
    @notes.push(Note { ..like, onset, line: line_number })
    at = halves.next_line
  }

  at
}

// Puts the current bar's notes in time order, so that the whole score needn't be sorted.
fn Reader.close_bar(edit self) {
  claim is_permutation(@notes, old @notes)

  @notes[@bar_start..].sort_with((a, b) => a.onset < b.onset)
  @bar_start = @notes.size
  if not @struck.is_empty() { @struck.clear() }
}

pub fn add_limb(edit limbs: Map<Text, Limb>, line: Line) {
  [_, name, low, high, "stretch", stretch, "travel", travel] = line.words
    else fail line.mistake("expected a line such as: reach left C3 C6 stretch 5 travel 30")

  if limbs.has(name) { fail line.mistake("\"{name}\" already has a reach") }
  limb = Limb {
    id: u32(limbs.size),
    lowest: line.pitch(low).0,
    highest: line.pitch(high).0,
    stretch: Stretch(whole_number(line, stretch, "a stretch in semitones", 0, 127)),
    travel: Travel(whole_number(line, travel, "a travel in semitones a second", 1, 10_000)),
  }

  if limb.lowest > limb.highest { fail line.mistake("{low} is above {high}") }
  limbs[name] = limb
}

fn whole_number(line: Line, word: Str, wanted: Str, low: Int, high: Int) -> Int {
  if word.to_int() is some(number) and low <= number <= high { return number }
  fail line.expected("{wanted} from {low} to {high}", word)
}

fn Reader.add_bar(edit self, line: Line) {
  require not line.words.is_empty()
  claim is_permutation(@notes, old @notes)

  if line.words.size % 2 != 0 {
    fail line.mistake("expected a line such as: bar 1 beats 4 tempo 72")
  }

  number = line.words[1].to_int() else fail line.expected("a bar number", line.words[1])
  if @bars.last() is some(previous) and previous.number.checked_add(1) != number {
    fail line.mistake("bar {number} can't follow bar {previous.number}")
  }

  var beats = @meter?.beats, tempo = @meter?.tempo, measure: MeasureName? = none
  for setting in line.words[2..].chunks(2) {
    match setting[0] {
      "beats" => beats = read_beats(line, setting[1])
      "tempo" => tempo = read_tempo(line, setting[1])
      "measure" => measure = read_measure(line, setting[1])
      else => fail line.expected("measure, beats or tempo", setting[0])
    }
  }

  meter = Meter {
    beats: beats else fail line.mistake("the first bar needs its beats, as in: beats 4"),
    tempo: tempo else fail line.mistake("the first bar needs a tempo, as in: tempo 72"),
  }

  start = @bars.last()?.end else 0
  end = Microseconds.of(start + meter.duration(meter.beats))
    else fail line.mistake("the score lasts more than 2,283 years")
  @bars.push(Bar { number, measure, start, end, tempo: meter.tempo })
  @meter = meter
  @close_bar()
}

fn read_beats(line: Line, word: Str) -> BarLength {
  if Beats.read(word) is some(number) and BarLength.of(number) is some(beats) { return beats }
  fail line.expected("a number of beats above 0 and up to 1000", word)
}

fn read_tempo(line: Line, word: Str) -> BarTempo {
  if Tempo.read(word) is some(number) and BarTempo.of(number) is some(tempo) { return tempo }
  fail line.expected("a tempo from 1 to 1000 beats a minute", word)
}

fn read_measure(line: Line, word: Str) -> MeasureName {
  MeasureName.of(word)
    else fail line.expected("a measure's name, as a word of up to 16 ASCII characters", word)
}

fn Reader.add_note(edit self, line: Line, instrument: Instrument) -> (Beats, Note) {
  require not line.words.is_empty()
  claim if succeeds {
    @notes == old @notes + [result.1] and result.1.line == line.number
  }

  // What the player marked as melody is what's kept safe as melody.
  claim if succeeds { result.1.is_melody == (line.words.last() == "melody") }

  beat = Beats.read(line.words[0])
    else fail line.expected("reach, bar, or a beat with up to 4 decimal places", line.words[0])
  (name, dynamic, limb, is_melody) = match line.words {
    [_, _, _, "melody"] =>
      fail line.mistake("expected the limb that plays the note before \"melody\"")
    [_, name, dynamic, limb] => (name, dynamic, limb, false)
    [_, name, dynamic, limb, "melody"] => (name, dynamic, limb, true)
    else => fail line.mistake("expected a beat, a note, a dynamic, a limb and perhaps \"melody\"")
  }

  (some(bar), some(meter)) =
    (@bars.last(), @meter) else fail line.mistake("a note comes before the first bar")

  if not meter.has(beat) {
    fail line.mistake("bar {bar.number} has no beat {line.words[0]}")
  }

  (pitch, spelling) = line.pitch(name)
  if not instrument.bells.has(pitch) { fail line.mistake("the instrument has no {name}") }
  note = Note {
    onset: bar.start + meter.duration(beat - 1),
    pitch,
    dynamic: Dynamic.from_name(dynamic) else fail line.expected("pp, p, mp, mf, f or ff", dynamic),
    limb: @limbs.get(limb) else fail line.mistake("no reach has been given for \"{limb}\""),
    is_melody,
    line: line.number,
    spelling,
  }

  if note.onset <= @latest[pitch] and @line_of_strike(note) is some(other_line) {
    fail line.mistake("line {other_line} already strikes {name} on this beat")
  }

  @latest[pitch] = max(@latest[pitch], note.onset)
  @notes.push(note)
  (beat, note)
}

// The line that already strikes a note's key at its onset, if any does.
fn Reader.line_of_strike(edit self, note: Note) -> Int? {
  for other in @notes[@bar_start + @struck.size..] {
    @struck[(other.onset, other.pitch)] = other.line
  }

  @struck.get((note.onset, note.pitch))
}
