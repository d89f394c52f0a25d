// The score's text format, which README.md describes.
import ./instrument { Instrument }
import ./lines { Line, Mistake }
import ./score { Bar, Beats, Dynamic, Limb, Note, Score, Stretch, Tempo, Travel }

type Reader {
  limbs: Map<Text, Limb> = Map(),
  bars: List<Bar> = [],
  notes: List<Note> = [],
  // The current bar's, which later bars keep unless they give their own.
  meter: Meter? = none,
  // The line of each strike in the current bar, by its onset and pitch.
  struck: Map<(Int, Int), Int> = Map(),
}

data Meter { beats: Beats, tempo: Tempo }

fn Meter.duration(self, beats: Beats) -> Int { score.duration(beats, @tempo) }

pub fn parse(text: Str, instrument: Instrument) -> Score {
  var reader = Reader {}
  lines.each_line(text, line => match line.words[0] {
    "reach" => reader.add_limb(line)
    "bar" => reader.add_bar(line)
    else => reader.add_note(line, instrument)
  })

  if reader.bars.is_empty() { fail Mistake { line: none, message: "there are no bars" } }
  Score(reader.bars, reader.notes)
}

fn Reader.add_limb(edit self, line: Line) {
  [_, name, low, high, "stretch", stretch, "travel", travel] = line.words
    else fail line.mistake("expected a line such as: reach left C3 C6 stretch 5 travel 30")

  if @limbs.has(name) { fail line.mistake("\"{name}\" already has a reach") }
  limb = Limb {
    id: u32(@limbs.size),
    lowest: line.pitch(low).0,
    highest: line.pitch(high).0,
    stretch: Stretch(whole_number(line, stretch, "a stretch in semitones", 0, 127)),
    travel: Travel(whole_number(line, travel, "a travel in semitones a second", 1, 10_000)),
  }

  if limb.lowest > limb.highest { fail line.mistake("{low} is above {high}") }
  @limbs[name] = limb
}

fn whole_number(line: Line, word: Str, wanted: Str, low: Int, high: Int) -> Int {
  if word.to_int() is some(number) and low <= number <= high { return number }
  fail line.expected("{wanted} from {low} to {high}", word)
}

fn Reader.add_bar(edit self, line: Line) {
  if line.words.size % 2 != 0 {
    fail line.mistake("expected a line such as: bar 1 beats 4 tempo 72")
  }

  number = line.words[1].to_int() else fail line.expected("a bar number", line.words[1])
  if @bars.last() is some(previous) and previous.number.checked_add(1) != number {
    fail line.mistake("bar {number} can't follow bar {previous.number}")
  }

  var beats = @meter?.beats, tempo = @meter?.tempo
  for setting in line.words[2..].chunks(2) {
    match setting[0] {
      "beats" => beats = read_beats(line, setting[1])
      "tempo" => tempo = read_tempo(line, setting[1])
      else => fail line.expected("beats or tempo", setting[0])
    }
  }

  meter = Meter {
    beats: beats else fail line.mistake("the first bar needs its beats, as in: beats 4"),
    tempo: tempo else fail line.mistake("the first bar needs a tempo, as in: tempo 72"),
  }

  start = @bars.last()?.end else 0
  @bars.push(Bar { number, start, end: start + meter.duration(meter.beats), tempo: meter.tempo })
  @meter = meter
  @struck.clear()
}

fn read_beats(line: Line, word: Str) -> Beats {
  if Beats.read(word) is some(beats) and 0 < beats <= 1000 { return beats }
  fail line.expected("a number of beats above 0 and up to 1000", word)
}

// Even at the fastest tempo, different beats fall on different microseconds.
fn read_tempo(line: Line, word: Str) -> Tempo {
  if Tempo.read(word) is some(tempo) and 1 <= tempo <= 1000 { return tempo }
  fail line.expected("a tempo from 1 to 1000 beats a minute", word)
}

fn Reader.add_note(edit self, line: Line, instrument: Instrument) {
  beat = Beats.read(line.words[0])
    else fail line.expected("reach, bar, or a beat with up to 4 decimal places", line.words[0])
  (name, dynamic, limb, is_melody) = match line.words {
    [_, name, dynamic, limb] => (name, dynamic, limb, false)
    [_, name, dynamic, limb, "melody"] => (name, dynamic, limb, true)
    else => fail line.mistake("expected a beat, a note, a dynamic, a limb and perhaps \"melody\"")
  }

  (some(bar), some(meter)) =
    (@bars.last(), @meter) else fail line.mistake("a note comes before the first bar")

  if not 1 <= beat < meter.beats + 1 {
    fail line.mistake("bar {bar.number} has no beat {line.words[0]}")
  }

  (pitch, spelling) = line.pitch(name)
  if not instrument.bells.has(pitch) { fail line.mistake("the instrument has no {name}") }
  note = Note {
    onset: bar.start + meter.duration(beat - 1),
    pitch,
    dynamic: Dynamic.from_name(dynamic) else fail line.expected("pp, p, mp, mf, f or ff", dynamic),
    limb: @limbs.get(limb) else fail line.mistake("no reach has been given for \"{limb}\""),
    is_melody,
    line: line.number,
    spelling,
  }

  if @struck.get((note.onset, pitch)) is some(other_line) {
    fail line.mistake("line {other_line} already strikes {name} on this beat")
  }

  @struck[(note.onset, pitch)] = line.number
  @notes.push(note)
}
