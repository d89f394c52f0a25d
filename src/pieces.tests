// Small pieces for the tests to use.
import random
import ./acoustics { Acoustics }
import ./advice { Advice, Suggestion }
import ./candidates { Kind }
import ./focus { Focus }
import ./instrument { Instrument }
import ./performance
import ./pitch
import ./roughness { Reading }
import ./savings
import ./score { Dynamic, Score, Span }
import ./score_file
import ./sweep { Added }
import ./voicing { Change }

pub data Piece {
  instrument: Instrument,
  acoustics: Acoustics,
  score: Score,
  bells_text: Text,
  score_text: Text,
  focus: Focus,
}

pub fn of(bells_text: Str, score_text: Str) -> Piece {
  instrument = instrument.parse(bells_text)
  score = score_file.parse(score_text, instrument)
  (acoustics, focus) = (Acoustics(instrument), focus.whole_piece(score))
  Piece { instrument, acoustics, score, bells_text, score_text, focus }
}

// A few neighboring bells in three octaves, so that notes clash and can often be shifted. Some
// bells are missing, some die away at once, and some reaches are too small for what's written.
pub fn generate(seed: u64, bar_count: Int, notes_per_bar: Int) -> Piece {
  var rng = random.new(seed), bells_text = "", names = List<Text>()
  for key in [48, 49, 52, 60, 61, 64, 72, 73, 76] {
    if key != 60 and rng.below(6) == 0 { continue }
    name = pitch.name(pitch.Pitch(key), if rng.below(2) == 0 { :sharp } else { :flat })
    names.push(name)
    for i in 0..=rng.below(3) {
      hertz = 440.0 * (F64(key - 69) / 12.0).exp2() * [1.0, 0.5, 1.2][i] + rng.float() * 4.0
      decay = [0.001, 0.5, 3.0, 8.0, 30.0][rng.below(5)]
      bells_text.add("{name} {hertz} {80 - rng.below(20)} {decay} overtone {i}\n")
    }
  }

  var text = ""
  for limb in 0..3 {
    (low, high) = (["C3", "C3", "C4"][rng.below(3)], ["E5", "E5", "E4"][rng.below(3)])
    (stretch, travel) = ([3, 12, 30][rng.below(3)], [5, 24, 200][rng.below(3)])
    text.add("reach limb{limb} {low} {high} stretch {stretch} travel {travel}\n")
  }

  for bar in 1..=bar_count {
    text.add("bar {bar} beats 3 tempo {40 + rng.below(160)}\n")
    var struck = Set<Text>()
    for _ in 0..rng.below(notes_per_bar + 1) {
      strike = "{["1", "1", "1.5", "3.3333"][rng.below(4)]} {names[rng.below(names.size)]}"
      if struck.has(strike) { continue }
      struck.add(strike)
      role = if rng.below(4) == 0 { " melody" } else { "" }
      text.add("{strike} {Dynamic.all[rng.below(6)].name} limb{rng.below(3)}{role}\n")
    }
  }

  of(bells_text, text)
}

// Bells with up to 20 overtones each, in no order, so that they take several groups.
pub fn wide_bells(seed: u64, keys: [Int]) -> Text {
  var rng = random.new(seed), text = ""
  for key in keys {
    for i in 0..=rng.below(20) {
      ratio = 0.5 + 8.0 * rng.float() * rng.float()
      hertz = 440.0 * (F64(key - 69) / 12.0).exp2() * ratio
      decay = if rng.below(20) == 0 { 0.001 } else { (0.5 + rng.float()) * 600.0 / hertz }
      name = pitch.name(pitch.Pitch(key), :sharp)
      text.add("{name} {hertz} {80 - rng.below(30)} {decay} overtone {i}\n")
    }
  }

  text
}

// Two hands on bells of many overtones, which are far enough apart for some pairs to be skipped.
pub fn generate_wide(seed: u64, bar_count: Int) -> Piece {
  keys = [48, 50, 60, 62, 72, 86]
  var rng = random.new(seed)
  var text = "reach a C3 D6 stretch 9 travel 30\nreach b C3 D6 stretch 38 travel 9\n"
  for bar in 1..=bar_count {
    text.add("bar {bar} beats 2 tempo {[30, 90, 200][rng.below(3)]}\n")
    for beat in ["1", "2.5"] {
      first = rng.below(keys.size)
      for i, limb in ["a melody", "b"] {
        if rng.below(3) == 0 { continue }
        name = pitch.name(pitch.Pitch(keys[(first + i) % keys.size]), :sharp)
        text.add("{beat} {name} {Dynamic.all[rng.below(6)].name} {limb}\n")
      }
    }
  }

  of(wide_bells(seed, keys), text)
}

// From `low` to `high`, with each order of magnitude as likely as the next, and often at an end.
fn any_magnitude(edit rng: random.Rng, low: F64, high: F64) -> F64 {
  match rng.below(8) {
    0 => low
    1 => high
    else => (low * (high / low).pow(rng.float())).clamp(low, high)
  }
}

// Extreme bells come from the whole of each range that the file allows. Some overtones are loud and
// near their keys, so that there's something to suggest. Some bells are faint or brief throughout.
pub fn extreme_bells(seed: u64, keys: [Int]) -> Text {
  var rng = random.new(seed), text = ""
  for key in keys {
    name = pitch.name(pitch.Pitch(key), :sharp)
    loudest = if rng.below(3) == 0 { 200.0 - any_magnitude(edit rng, 10.0, 400.0) } else { 200.0 }
    longest = if rng.below(3) == 0 { any_magnitude(edit rng, 0.001, 1000.0) } else { 1000.0 }
    for i in 0..[1, 2, 3, 9, 18][rng.below(5)] {
      hertz = if rng.below(2) == 0 {
        440.0 * (F64(key - 69) / 12.0).exp2() * (0.5 + rng.float())
      } else {
        any_magnitude(edit rng, 1.0, 100_000.0)
      }

      decibels = max(loudest + 1.0 - any_magnitude(edit rng, 1.0, 401.0), -200.0)
      decay = any_magnitude(edit rng, 0.001, longest)
      text.add("{name} {hertz} {decibels} {decay} overtone {i}\n")
    }
  }

  text
}

// Such bells, in bars that last from 12 microseconds to 17 hours.
pub fn generate_extreme(seed: u64, bar_count: Int) -> Piece {
  keys = [12, 24, 60, 61, 72, 115, 127]
  var rng = random.new(seed), text = "reach a C0 G9 stretch 127 travel 1\n"

  // Each piece keeps to a part of that range, or else its longest bars would silence everything.
  most_beats = any_magnitude(edit rng, 0.01, 1000.0)
  least_tempo = any_magnitude(edit rng, 1.0, 1000.0)
  for bar in 1..=bar_count {
    beats = any_magnitude(edit rng, 0.0002, most_beats)
    tempo = any_magnitude(edit rng, least_tempo, 1000.0)
    text.add("bar {bar} beats {beats.to_fixed(4)} tempo {tempo.to_fixed(4)}\n")
    for beat in [1.0, 1.0001 + rng.float() * (beats - 0.0002)] {
      first = rng.below(keys.size)
      for i in 0..[0, 0, 1, 1, 2, 5][rng.below(6)] {
        name = pitch.name(pitch.Pitch(keys[(first + i) % keys.size]), :sharp)
        role = if rng.below(4) == 0 { " melody" } else { "" }
        text.add("{beat.to_fixed(4)} {name} {Dynamic.all[rng.below(6)].name} a{role}\n")
      }
    }
  }

  of(extreme_bells(seed, keys), text)
}

// A generator, with the size of piece to ask it for.
pub type Recipe = ordinary(bars: Int, notes_per_bar: Int) | wide(bars: Int) | extreme(bars: Int)

// The seed also chooses the recipe.
pub fn one_of(seed: u64, recipes: [Recipe]) -> Piece {
  match recipes[choice(seed, recipes.size)] {
    :ordinary(bars, notes_per_bar) => generate(seed, bars, notes_per_bar)
    :wide(bars) => generate_wide(seed, bars)
    :extreme(bars) => generate_extreme(seed, bars)
  }
}

pub fn wide_or_extreme_bells(seed: u64, keys: [Int]) -> Text {
  if choice(seed, 2) == 0 { wide_bells(seed, keys) } else { extreme_bells(seed, keys) }
}

// It has a stream of its own, so that it says nothing about what a generator then draws.
fn choice(seed: u64, count: Int) -> Int {
  var rng = random.new(seed +% 2)
  rng.below(count)
}

pub fn Piece.any_passage(self, seed: u64) -> Span {
  var rng = random.new(seed +% 1)
  (a, b) = (rng.below(@score.bars.size), rng.below(@score.bars.size))
  Span { start: min(a, b), end: max(a, b) + 1 }
}

pub fn Piece.aimed_at(self, bars: Span) -> Piece {
  Piece { ..self, focus: focus.passage(@acoustics, @score, bars) }
}

pub fn Piece.aimed_anywhere(self, seed: u64) -> Piece { @aimed_at(@any_passage(seed)) }

// To the notes in the focus.
pub fn Piece.every_change(self) -> List<(Int, Change)> {
  var found = List<(Int, Change)>()
  for i, note in @score.notes {
    if note.is_melody or not @focus.has(note) { continue }
    found.push((i, :omit))
    if note.dynamic.softer is some(softer) { found.push((i, :soften(softer))) }
    for bell, _ in @instrument.bells {
      if (Int(bell) - note.pitch).abs() == 12 { found.push((i, :shift(bell))) }
    }
  }

  found
}

// Each possible change, with its note's index and its saving.
pub fn Piece.savings(self) -> List<(Int, Change, F64)> {
  var found = List<(Int, Change, F64)>()
  changes = @every_change()
  for segment in sweep.segments(@score) {
    _ = savings.each_note(@acoustics, @score, @focus, segment, (i, saving_of) => {
      while changes.get(found.size) is some((note, change)) and note == i {
        found.push((i, change, saving_of(change, -F64.infinity())))
      }
    })
  }

  expect found.size == changes.size
  found
}

pub fn Piece.advise(self, kinds: [Kind], limit: Size) -> Advice {
  var (found, _) =
    candidates.find(@acoustics, @score, @focus, kinds, advice.candidates_needed(limit))
  advice.advise(@instrument, @acoustics, @score, @focus, edit found, limit)
}

// In the form that the plain sum takes.
pub fn changes_of(suggestions: [Suggestion]) -> List<(Int, Change)> {
  suggestions.map(each => (each.note, each.change))
}

pub fn Piece.added(self) -> List<Added> { candidates.find(@acoustics, @score, @focus, [], 1).1 }

// Measures every bar as it's written.
pub fn Piece.measure(self, clash_count: Size = 0) -> List<Reading> {
  bars = List.filled_by(@score.bars.size, bar => Size(bar))
  roughness.measure(@acoustics, performance.as_written(@score), @added(), bars, roughness.Options {
    clash_count,
  })
}
