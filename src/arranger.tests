// Makes up a piece, writes it as MusicXML, and works out its score the plain way, with none of the
// importer's code. It follows the rules for importing that README.md and NOTES.md give. Time is in
// ticks from the start of the written piece.
import random { Rng }
import ./sheet

const ticks_per_beat = 21

pub const player_text = """
  reach right C4 C5 stretch 5 travel 30
  reach left C4 C5 stretch 5 travel 30
  voice 1 right melody
  voice 2 left
  voice 3 left melody
  voice 4 right

  """

// As it's written, as it's printed, and its height. Some are the same key.
const keys: [(Str, Str, Int)] = [
  ("B3+1", "C4", 0),
  ("C4", "C4", 0),
  ("C4+1", "C#4", 1),
  ("D4-1", "Db4", 1),
  ("E4-2", "D4", 2),
  ("F4-1", "E4", 4),
  ("E4+2", "F#4", 6),
]

pub const bells_text = "C4 262 0 9\nC#4 277 0 9\nD4 294 0 8\nE4 330 0 8\nF#4 370 0 7"

const dynamics: [(Str, Str)] = [
  ("ppp", "pp"),
  ("p", "p"),
  ("mp", "mp"),
  ("mf", "mf"),
  ("f", "f"),
  ("ffff", "ff"),
]

data Head {
  time: Int,
  chord: Int,
  key: Int,
  voice: Int,
  staff: Int,
  starts_tie: Bool,
  stops_tie: Bool,
}

data Level { measure: Int, time: Int, staff: Int, name: Text }

data Written {
  xml: Text,
  start: Int,
  end: Int,
  tempo: Int,
  next_tempo: Int,    // which differs if one is written at its very end
  heeded: List<Int>,  // the measures whose marks count in it, of which it's the last
}

type Draft {
  rng: Rng,
  measures: List<Written> = [],
  heads: List<Head> = [],  // in the file's order
  levels: List<Level> = [],
  order: List<Int> = [],
  heeded: List<Int> = [],  // the measures whose marks count in the next
}

pub data Arrangement {
  xml: Text,
  score: Text,
  // By its height above C4, the bar and the beat where each key is first played, tied or not.
  first_played: Map<Int, (Int, Text)>,
}

pub fn generate(seed: u64) -> Arrangement {
  var draft = Draft { rng: random.new(seed) }, follows_section = true
  for _ in 0..=draft.rng.below(4) {
    if draft.rng.below(3) == 0 {
      draft.order.extend(draft.add_measures("", ""))
      follows_section = false
    } else {
      draft.add_section(not follows_section or draft.rng.below(2) == 0)
      follows_section = true
    }
  }

  Arrangement {
    xml: sheet.piece(draft.measures.map(each => each.xml[..])),
    score: draft.score(),
    first_played: draft.first_played(),
  }
}

fn Draft.add_section(edit self, has_forward: Bool) {
  (opening, passes) = (if has_forward { sheet.forward_sign } else { "" }, 2 + @rng.below(3))
  if @rng.below(2) == 0 {
    body = @add_measures(opening, sheet.backward_sign(if passes == 2 { "" } else { "{passes}" }))
    for _ in 0..passes { @order.extend(body) }
    return
  }

  // A section may be nothing but its endings.
  is_bare = has_forward and @rng.below(4) == 0
  body: List<Int> = if is_bare { [] } else { @add_measures(opening, "") }
  var left: Text = if is_bare { opening } else { "" }
  before = @heeded
  if @rng.below(3) == 0 {
    // A lone ending is for every pass but the last.
    start = sheet.ending(List.filled_by(passes - 1, i => "{i + 1}").join(", "), "start")
    ending = @add_measures(left + start, sheet.ending("", "stop") + sheet.backward_sign(""))
    for _ in 1..passes { @order.extend(body + ending) }
    @order.extend(body)
    @heeded = before
    return
  }

  // The passes share up to three endings, of which the last written needn't be the last played.
  var choices = List.filled_by(passes, _ => @rng.below(3))
  if choices.all(choice => choice == choices[0]) { choices[0] = (choices[0] + 1) % 3 }
  var endings = List<List<Int>>()
  for choice in 0..3 {
    var numbers = List<Text>()
    for i, each in choices {
      if each == choice { numbers.push("{i + 1}") }
    }

    (start, stop) = (sheet.ending(numbers.join(", "), "start"), sheet.ending("", "stop"))
    closing = if numbers == ["{passes}"] { stop } else { stop + sheet.backward_sign("") }
    @heeded = before
    endings.push(
      if numbers.is_empty() { [] } else { @add_measures(replace(edit left, "") + start, closing) }
    )
  }

  for choice in choices { @order.extend(body + endings[choice]) }
  @heeded = before + endings[choices[passes - 1]]
}

// Adds one or two, between the signs, and returns their indexes.
fn Draft.add_measures(edit self, left: Str, right: Str) -> List<Int> {
  added = List.filled_by(1 + @rng.below(2), i => @measures.size + i)
  for _ in added { @add_measure() }
  @measures[added[0]].xml.insert(0, sheet.barline("left", left))
  @measures[@measures.size - 1].xml.add(sheet.barline("right", right))
  added
}

fn Draft.add_measure(edit self) {
  start = @measures.last()?.end else 0
  tempo = if @heeded.last() is some(at) { @measures[at].next_tempo } else { 0 }
  @heeded.push(@measures.size)
  var measure = Written { xml: "", start, end: start, tempo, next_tempo: 0, heeded: @heeded }
  if measure.tempo == 0 or @rng.below(3) == 0 {
    measure.tempo = 60 + @rng.below(60)
    measure.xml.add(sheet.tempo("{measure.tempo}"))
  }

  for _ in 0..=@rng.below(4) {
    (voice, scale) = (1 + @rng.below(4), 1 + @rng.below(3))
    measure.xml.add(sheet.divisions("{ticks_per_beat * scale}"))
    var time = start
    for _ in 0..=@rng.below(4) {
      ticks = [3, 7, 7, 14, 21][@rng.below(5)]
      measure.xml.add(@any_dynamic(time))
      measure.xml.add(@any_event(time, voice, ticks * scale))
      time += ticks
    }

    measure.xml.add(@any_dynamic(time) + sheet.backup((time - start) * scale))
    measure.end = max(measure.end, time)
  }

  // A tempo may be said again anywhere, and changed at the very end.
  measure.next_tempo = if @rng.below(4) == 0 { 60 + @rng.below(60) } else { measure.tempo }
  if measure.next_tempo != measure.tempo {
    measure.xml.add(sheet.divisions("{ticks_per_beat}") + sheet.forward(1))
    measure.xml.add(sheet.tempo("{measure.tempo}") + sheet.forward(measure.end - start - 1))
    measure.xml.add(sheet.tempo("{measure.next_tempo}"))
  }

  @measures.push(measure)
}

fn Draft.any_dynamic(edit self, time: Int) -> Text {
  if @rng.below(4) > 0 { return "" }
  ((written, name), staff) = (dynamics[@rng.below(dynamics.size)], 1 + @rng.below(3))
  @levels.push(Level { measure: @measures.size, time, staff, name })
  sheet.dynamic(written, sheet.staff(staff))
}

fn Draft.any_event(edit self, time: Int, voice: Int, duration: Int) -> Text {
  match @rng.below(8) {
    0 => return sheet.rest(duration)
    1 => return sheet.forward(duration)
    2 => return @any_small_note("<cue/>", voice, duration)
    else => {}
  }

  var xml = if @rng.below(6) == 0 { @any_small_note("<grace/>", voice, 1) } else { "" }
  chord = @heads.size
  for i in 0..=@rng.below(3) {
    (key, staff) = (@rng.below(keys.size), 1 + @rng.below(3))
    (starts_tie, stops_tie) = (@rng.below(3) == 0, @rng.below(3) == 0)
    @heads.push(Head { time, chord, key, voice, staff, starts_tie, stops_tie })
    var more = sheet.voice(voice) + sheet.staff(staff)
    if i > 0 { more.add(sheet.chord) }
    if stops_tie { more.add(sheet.tie_stop) }
    if starts_tie { more.add(sheet.tie_start) }
    xml.add(sheet.note(keys[key].0, duration, more))
  }

  xml
}

// A grace or a cue note. It's never struck, and neither holds a key nor lets one go.
fn Draft.any_small_note(edit self, kind: Str, voice: Int, duration: Int) -> Text {
  tie = ["", sheet.tie_start, sheet.tie_stop][@rng.below(3)]
  sheet.note(keys[@rng.below(keys.size)].0, duration, kind + tie + sheet.voice(voice))
}

fn Head.height(self) -> Int { keys[@key].2 }

// `bar` counts from 0, in the order of playing.
fn Draft.heads_in(self, bar: Int) -> List<Head> {
  measure = @measures[@order.get(bar) else return []]
  @heads.filter(head => measure.start <= head.time < measure.end)
}

fn Draft.is_silent(self, bar: Int, head: Head) -> Bool {
  head.stops_tie and [1, 2, 3, 4].any(voice => {
    for back in 0..2 {
      earlier = @heads_in(bar - back).filter(other => {
        other.voice == voice
          and other.height() == head.height()
          and (back == 1 or other.time < head.time)
      })

      last = earlier.map(other => other.time).max() else continue
      return earlier.any(other => other.time == last and other.starts_tie)
    }

    false
  })
}

fn Draft.first_played(self) -> Map<Int, (Int, Text)> {
  var found = Map<Int, (Int, Text)>()
  for bar, at in @order {
    for head in @heads_in(bar).sorted_by(each => each.time) {
      beat = in_beats(head.time - @measures[at].start + ticks_per_beat)
      if not found.has(head.height()) { found[head.height()] = (bar + 1, beat) }
    }
  }

  found
}

fn Draft.is_melody(self, head: Head) -> Bool {
  head.voice is 1 | 3
    and not @heads.any(other => other.chord == head.chord and other.height() > head.height())
}

fn Draft.dynamic_of(self, at: Int, head: Head) -> Text {
  // Time is counted as if only the heeded measures had been written.
  var latest = Level { measure: 0, time: -1, staff: 1, name: "mf" }, elapsed = 0
  for heeded in @measures[at].heeded {
    Written { start, end, .. } = @measures[heeded]
    for level in @levels {
      if level.measure != heeded or level.time > head.time { continue }
      if level.staff != 1 and level.staff != head.staff { continue }
      time = elapsed + level.time - start
      if (time, level.staff) >= (latest.time, latest.staff) { latest = Level { ..level, time } }
    }

    elapsed += end - start
  }

  latest.name
}

fn in_beats(ticks: Int) -> Text {
  units = (20_000 * ticks + ticks_per_beat) / (2 * ticks_per_beat)
  "{F64(units) / 10_000.0}"
}

fn Draft.score(self) -> Text {
  var text = player_text.cut_text("voice").0 + ""
  for i, at in @order {
    Written { start, end, tempo, .. } = @measures[at]
    text.add("bar {i + 1} beats {in_beats(end - start)} tempo {tempo} measure {at + 1}\n")
    for time in start..end {
      struck = @heads.filter(head => head.time == time and not @is_silent(i, head))
      for height in 0..12 {
        same = struck.filter(head => head.height() == height)
        head = same.first_where(each => @is_melody(each)) else same.first() else continue
        limb = if head.voice is 1 | 4 { "right" } else { "left" }
        text.add("{in_beats(time - start + ticks_per_beat)} {keys[head.key].1}")
        text.add(" {@dynamic_of(at, head)} {limb}{if @is_melody(head) { " melody" } else { "" }}\n")
      }
    }
  }

  text
}
