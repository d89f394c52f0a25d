// Works out what's struck in each bar, as a piece is played along a route.
import ./fraction { Fraction }
import ./marks { Playing }
import ./musicxml { Measure }
import ./pitch { Pitch, Spelling }
import ./player { Player }
import ./repeats { Route }
import ./score { Beats, Dynamic, Tempo }
import ./tied_notes

pub data Strike {
  beat: Beats,
  pitch: Pitch,
  spelling: Spelling,
  dynamic: Dynamic,
  limb: Text,
  is_melody: Bool,
  line: Int,  // in the piece
}

// One way in which a measure is played. It has one for each measure that leads into it, since
// that one's ties may hold its notes.
pub data Rendition {
  measure: Size,  // an index into the piece's
  beats: Beats,
  tempo: Tempo,
  strikes: List<Strike>,
}

pub data Playback {
  renditions: List<Rendition>,
  bars: List<Size>,  // the index of each bar's rendition
}

// The measures are taken in written order, so an earlier one's mistake is named first.
pub fn work_out(measures: [Measure], take route: Route, player: Player) -> Playback {
  var leading_into = List.filled(measures.size, List<Size?>())
  for bar, at in route.order { leading_into[at].push_unique(route.measure_before(bar)) }

  var renditions = List<Rendition>(), first_renditions = List<Size>()
  marks.follow(measures, route.sections, (at, playing) => {
    first_renditions.push(renditions.size)
    for before in leading_into[at] {
      renditions.push(render(measures, at, before, playing, player))
    }
  })

  bars = List.filled_by(route.order.size, bar => {
    at = route.order[bar]
    nth = leading_into[at].find(route.measure_before(bar)) else panic("it was listed")
    Size(first_renditions[at] + nth)
  })

  Playback { renditions, bars }
}

fn render(
  measures: [Measure],
  at: Size,
  before: Size?,
  playing: Playing,
  player: Player,
) -> Rendition {
  measure = measures[at]
  earlier = if before is some(index) { measures[index].notes[..] } else { [] }
  struck = tied_notes.struck(measure.notes, earlier)
  Rendition {
    measure: at,
    beats: to_beats(measure.length, measure),
    tempo: playing.tempo,
    strikes: each_key_once(strikes_of(measure, struck, playing, player)),
  }
}

fn to_beats(exact: Fraction, measure: Measure) -> Beats {
  exact.rounded<Beats>() else fail measure.mistake(measure.line, "it has over 1000 beats")
}

fn strikes_of(measure: Measure, struck: [Size], playing: Playing, player: Player) -> List<Strike> {
  // Each struck note keeps its key, and is melody just if it tops its chord in a melody voice.
  claim if succeeds {
    result.size == struck.size and every i, at in struck {
      note = measure.notes[at]
      player.voices.get(note.voice) is some(voice)
        and result[i].pitch == note.pitch
        and result[i].limb == voice.limb
        and result[i].is_melody == (voice.is_melody and note.is_highest)
    }
  }

  var strikes = List<Strike>()
  for i in struck {
    (note, dynamic) = (measure.notes[i], playing.dynamic_of(measure, i))
    voice = player.voices.get(note.voice)
      else fail measure.mistake(note.line, "the player's file has no line for voice {note.voice}")
    strikes.push(Strike {
      beat: to_beats(note.onset.plus(Fraction(1)), measure),
      pitch: note.pitch,
      spelling: note.spelling,
      dynamic,
      limb: voice.limb,
      is_melody: voice.is_melody and note.is_highest,
      line: note.line,
    })
  }

  strikes
}

// A key that's written twice on one beat is struck as melody if either is, and else as the first.
// The result is in order of beat, and then from low to high.
fn each_key_once(written: [Strike]) -> List<Strike> {
  // No strike is made up, none is lost, and melody stays melody.
  claim every strike in result { written.has(strike) }
  claim every strike in written { result.any(kept => stands_for(kept, strike)) }
  claim every i in 1..result.size {
    (result[i - 1].beat, result[i - 1].pitch) < (result[i].beat, result[i].pitch)
  }

  var kept = List<Strike>()
  sorted = written.sorted_by(each => (each.beat, each.pitch))
  for at, strike in sorted {
    invariant every done in sorted[..at] { kept.any(each => stands_for(each, done)) }
    invariant if kept.last() is some(last) {
      at > 0 and last.beat == sorted[at - 1].beat and last.pitch == sorted[at - 1].pitch
    }

    if edit kept.last() is some(last) and (last.beat, last.pitch) == (strike.beat, strike.pitch) {
      if strike.is_melody and not last.is_melody { last = strike }
    } else {
      kept.push(strike)
    }
  }

  kept
}

spec fn stands_for(kept: Strike, written: Strike) -> Bool {
  kept.beat == written.beat
    and kept.pitch == written.pitch
    and (kept.is_melody or not written.is_melody)
}
