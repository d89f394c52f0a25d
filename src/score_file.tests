import random
import ./complaints

const bells = "C4 262 0 9\nEb4 311 0 8\nG4 392 0 7"
const opening = "reach hand C4 G4 stretch 5 travel 30\nbar 1 beats 3 tempo 120\n"

test "notes are put in time order, through changes of tempo and meter" {
  text = """
    reach hand C4 G4 stretch 5 travel 30
    bar 0 beats 1 tempo 120  # a pickup
    1.5 G4 p hand melody
    1 C4 ff hand
    bar 1 beats 3
    bar 2 tempo 60
    3.25 Eb4 mf hand
    """
  score = parse(text, instrument.parse(bells))

  expect score.bars.map(bar => (bar.number, bar.start, bar.end))
    == [(0, 0, 500_000), (1, 500_000, 2_000_000), (2, 2_000_000, 5_000_000)]
  expect score.notes.map(note => "{note.onset} {note.name()} {note.dynamic.name} {note.is_melody}")
    == ["0 C4 ff false", "250000 G4 p true", "4250000 Eb4 mf false"]
  expect score.notes[2].limb == Limb { id: 0, lowest: 60, highest: 67, stretch: 5, travel: 30 }

  (note, bar) = (score.notes[2], score.bar_of(score.notes[2]))
  expect (note.line, bar.number, note.spelling) == (7, 2, :flat) and bar.beat_at(note.onset) == 3.25
}

test "a note's beat comes back from its onset, at any tempo" (beat_units: u32, tempo_units: u32) {
  beat = Beats.units(beat_units % 10_000_000) + 1
  tempo = Tempo.units(each(tempo_units % 9_990_001, 0, 9_990_000)) + 1
  text = "{opening}bar 2 beats 1000 tempo {tempo}\n{beat} C4 p hand\nbar 3"
  score = parse(text, instrument.parse(bells))

  expect score.bar_of(score.notes[0]).number == 2
  expect score.bars[1].beat_at(score.notes[0].onset) == beat
}

fn mistake_in_score(text: Str) -> Text {
  complaints.about(() => parse(text, instrument.parse(bells)))
}

test mistake_in_score {
  ""               => "0: there are no bars"
  "1 C4 mf hand"   => "1: a note comes before the first bar"
  "bar 1 beats 4"  => "1: the first bar needs a tempo, as in: tempo 72"
  "bar 1 tempo 60" => "1: the first bar needs its beats, as in: beats 4"
}

fn mistake_after_opening(text: Str) -> Text { mistake_in_score("{opening}{text}") }

test mistake_after_opening {
  "reach foot C4"                        => "3: expected a line such as: reach left C3 C6 stretch 5 travel 30"
  "reach hand C4 G4 stretch 0 travel 1"  => `3: "hand" already has a reach`
  "reach foot G4 C4 stretch 0 travel 1"  => "3: G4 is above C4"
  "reach foot C4 G4 stretch -1 travel 1" => `3: expected a stretch in semitones from 0 to 127, but found "-1"`
  "reach foot C4 G4 stretch 0 travel 0"  => `3: expected a travel in semitones a second from 1 to 10000, but found "0"`
  "bar"                                  => "3: expected a line such as: bar 1 beats 4 tempo 72"
  "bar two"                              => `3: expected a bar number, but found "two"`
  "bar 3"                                => "3: bar 3 can't follow bar 1"
  "bar 2 key G"                          => `3: expected measure, beats or tempo, but found "key"`
  "bar 2 beats 0"                        => `3: expected a number of beats above 0 and up to 1000, but found "0"`
  "bar 2 tempo 0"                        => `3: expected a tempo from 1 to 1000 beats a minute, but found "0"`
  "tempo 60"                             => `3: expected reach, bar, or a beat with up to 4 decimal places, but found "tempo"`
  "1 C4 mf hand melodie"                 => `3: expected a beat, a note, a dynamic, a limb and perhaps "melody"`
  "0.9 C4 mf hand"                       => "3: bar 1 has no beat 0.9"
  "4 C4 mf hand"                         => "3: bar 1 has no beat 4"
  "3.9999 C4 mf hand"                    => "none"
  "1 D4 mf hand"                         => "3: the instrument has no D4"
  "1 C4 fff hand"                        => `3: expected pp, p, mp, mf, f or ff, but found "fff"`
  "1 C4 mf foot"                         => `3: no reach has been given for "foot"`
  "1 Eb4 mf hand\n1.0 D#4 p hand"        => "4: line 3 already strikes D#4 on this beat"
}

test "a measure's name lasts one bar" {
  text = "{opening}bar 2 measure 12a tempo 60\nbar 3\nbar 4 measure !234567890#2345~ # the longest"
  expect parse(text, instrument.parse(bells)).bars.map(bar => bar.measure else "none")
    == ["none", "12a", "none", "!234567890#2345~"]
}

test "a measure's name is a short word in printable ASCII" {
  name = each("12345678901234567", "1ß", "1\u{7f}", "\u{1b}[m")
  expect mistake_after_opening("bar 2 measure {name}")
    == "3: expected a measure's name, as a word of up to 16 ASCII characters, but found \"{name}\""
  expect mistake_after_opening("bar 2 measure #1").starts_with("3: expected a line such as")
}

test "a score that lasts too long to count in microseconds is refused" {
  var text = "bar 1 beats 1000 tempo 1\n"
  for bar in 2..=1_200_960 { text.add("bar {bar}\n") }
  expect mistake_in_score(text) == "1200960: the score lasts more than 2,283 years"
}

// Lines that mostly repeat one another's halves. A few are mistakes, or only look familiar.
fn any_lines(seed: u64) -> List<Text> {
  var rng = random.new(seed), found = opening.lines().map(line => copy line), bar = 1
  beats = ["1", "1.0", "1.5", "2", "2.25", "3", "3.5", "  1.75", "\t2.5", "+2.75", "1\0", "4", "x"]
  strikes = [
    " C4 mf hand",
    " C4 mf hand melody",
    "\tEb4 p hand\r",
    " D#4 p hand # ß",
    " G4  ff  hand",
    "\u{c}G4 f hand",
    " G4 f hand\0",
    " D4 f hand",
    " C4 f foot",
    "",
  ]

  for _ in 0..rng.below(120) {
    is_odd = rng.below(60) == 0
    if rng.below(3) == 0 {
      bar += 1
      found.push("bar {bar} beats {if is_odd { 2 } else { 3 }} tempo {60 + rng.below(2)}")
    } else if rng.below(9) == 0 {
      found.push(["", " ", "# 1 C4 mf hand"][rng.below(3)])
    } else {
      (beat_count, strike_count) = if is_odd { (beats.size, strikes.size) } else { (10, 6) }
      found.push("{beats[rng.below(beat_count)]}{strikes[rng.below(strike_count)]}")
    }
  }

  found
}

fn outcome(text: Str) -> (Text, List<Note>) {
  score = parse(text, instrument.parse(bells)) catch e { return (complaints.text(e), []) }

  ("", score.notes)
}

// A line with a long comment is never remembered.
test "a familiar line is read just as an unfamiliar one is" (seed: u64) {
  rows = any_lines(seed)
  expect outcome("\u{feff}" + rows.join("\n")) == outcome(rows.join(" #{"-".repeat(40)}\n"))
}

test "a repeated strike is found among notes in any order" {
  notes = "3 C4 p hand\n1 C4 p hand\n2 G4 p hand\n2 C4 p hand\n"
  padding = "\n".repeat(70)
  expect mistake_after_opening("{notes}bar 2\n{notes}{padding}") == "none"
  expect mistake_after_opening("{notes}bar 2\n{notes}2 G4 p hand{padding}")
    == "12: line 10 already strikes G4 on this beat"
}
