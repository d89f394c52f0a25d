// Makes a score from a MusicXML piece.
import ./fraction { Fraction }
import ./instrument { Instrument }
import ./lines { Mistake }
import ./marks { Playing }
import ./musicxml { Measure }
import ./pitch { Pitch, Spelling }
import ./player { Player }
import ./repeats { Route }
import ./score { Beats, Dynamic }
import ./score_file
import ./tied_notes

pub data Imported {
  score: Text,
  warnings: List<Text>,  // one for each written measure from which something is left out
}

data Strike {
  beat: Beats,
  pitch: Pitch,
  spelling: Spelling,
  dynamic: Dynamic,
  limb: Text,
  is_melody: Bool,
  line: Int,  // in the piece
}

// A bar as the score has it: its line from "beats" on, and then a line for each strike.
data Printed { text: Text, strikes: List<Strike> }

pub fn convert(piece: [u8], player: Player, instrument: Instrument) -> Imported {
  // The command accepts any score that it has imported, with the same bells.
  claim if succeeds { score_file.parse(result.score, instrument) succeeds }

  measures = musicxml.parse(piece)
  route = repeats.play_out(measures) catch e {
    // A mistake inside a measure is named before one in the repeats.
    _ = print_measures(measures, repeats.straight_through(measures), player)
    fail e
  }

  (order, printed) = (route.order[..], print_measures(measures, route, player))
  var score = player.reach_lines
  for i, at in order {
    score.add("bar {i + 1} {printed[at][order.get(i - 1)].text}")
  }

  // The score's own reader decides, so whatever is imported can be read.
  _ = score_file.parse(score, instrument) catch e {
    line = e.line else fail e
    var skipped = line - 1 - player.reach_lines.count("\n")
    for i, at in order {
      (measure, strikes) = (measures[at], printed[at][order.get(i - 1)].strikes[..])
      if skipped <= strikes.size {
        fail measure.mistake(strikes.get(skipped - 1)?.line else measure.line, e.message)
      }

      skipped -= 1 + strikes.size
    }

    panic("the mistake is on a line of the score")
  }

  Imported { score, warnings: measures.filter_map(warning) }
}

fn warning(measure: Measure) -> Text? {
  if measure.left_out.is_empty() { return none }
  "measure {measure.name}: left out {measure.left_out.map(kind => kind.words).join(", ")}"
}

// Prints each measure once for each that's played just before it, since that may hold its notes.
fn print_measures(measures: [Measure], route: Route, player: Player) -> List<Map<Size?, Printed>> {
  var comes_after = List.filled(measures.size, List<Size?>())
  for i, at in route.order { comes_after[at].push_unique(route.order.get(i - 1)) }

  var printed = List<Map<Size?, Printed>>()
  marks.follow(measures, route.sections, (at, playing) => {
    measure = measures[at]
    printed.push(Map.of(comes_after[at], before => {
      earlier = if before is some(index) { measures[index].notes[..] } else { [] }
      (before, print_measure(measure, tied_notes.struck(measure.notes, earlier), playing, player))
    }))
  })

  printed
}

fn print_measure(measure: Measure, struck: [Size], playing: Playing, player: Player) -> Printed {
  (beats, tempo) = (to_beats(measure.length, measure), playing.tempo)
  var text = "beats {trimmed(beats)} tempo {trimmed(tempo)} measure {measure.name}\n"
  strikes = each_key_once(strikes_of(measure, struck, playing, player))
  for strike in strikes {
    bell = pitch.name(strike.pitch, strike.spelling)
    text.add("{trimmed(strike.beat)} {bell} {strike.dynamic.name} {strike.limb}")
    text.add(if strike.is_melody { " melody\n" } else { "\n" })
  }

  Printed { text, strikes }
}

fn trimmed<D: Decimal>(number: D) -> Text { number.text().without_trailing_zeros() }

fn to_beats(exact: Fraction, measure: Measure) -> Beats {
  exact.rounded<Beats>() else fail measure.mistake(measure.line, "it has over 1000 beats")
}

fn strikes_of(measure: Measure, struck: [Size], playing: Playing, player: Player) -> List<Strike> {
  // Each struck note keeps its key, and is melody just if it tops its chord in a melody voice.
  claim if succeeds {
    result.size == struck.size and every i, at in struck {
      note = measure.notes[at]
      player.voices.get(note.voice) is some(voice)
        and result[i].pitch == note.pitch
        and result[i].limb == voice.limb
        and result[i].is_melody == (voice.is_melody and note.is_highest)
    }
  }

  var strikes = List<Strike>()
  for i in struck {
    note = measure.notes[i]
    if note.mistake_if_struck is some(e) { fail measure.mistake(e.line, e.message) }
    voice = player.voices.get(note.voice)
      else fail measure.mistake(note.line, "the player's file has no line for voice {note.voice}")
    strikes.push(Strike {
      beat: to_beats(note.onset.plus(Fraction(1)), measure),
      pitch: note.pitch,
      spelling: note.spelling,
      dynamic: playing.dynamics[i],
      limb: voice.limb,
      is_melody: voice.is_melody and note.is_highest,
      line: note.line,
    })
  }

  strikes
}

// A key that's written twice on one beat is struck as melody if either is, and else as the first.
// The result is in order of beat, and then from low to high.
fn each_key_once(written: [Strike]) -> List<Strike> {
  // No strike is made up, none is lost, and melody stays melody.
  claim every strike in result { written.has(strike) }
  claim every strike in written { result.any(kept => stands_for(kept, strike)) }
  claim every i in 1..result.size {
    (result[i - 1].beat, result[i - 1].pitch) < (result[i].beat, result[i].pitch)
  }

  var kept = List<Strike>()
  sorted = written.sorted_by(each => (each.beat, each.pitch))
  for at, strike in sorted {
    invariant every done in sorted[..at] { kept.any(each => stands_for(each, done)) }
    invariant if kept.last() is some(last) {
      at > 0 and last.beat == sorted[at - 1].beat and last.pitch == sorted[at - 1].pitch
    }

    if edit kept.last() is some(last) and (last.beat, last.pitch) == (strike.beat, strike.pitch) {
      if strike.is_melody and not last.is_melody { last = strike }
    } else {
      kept.push(strike)
    }
  }

  kept
}

spec fn stands_for(kept: Strike, written: Strike) -> Bool {
  kept.beat == written.beat
    and kept.pitch == written.pitch
    and (kept.is_melody or not written.is_melody)
}
