import random
import ./sheet

// Each letter is a measure, which signs such as |: and [1,2 come before, and ] and :|3 after.
fn played(outline: Str) -> Text {
  var measures = List<Text>(), left = ""
  for word in outline.words() {
    if word == "|:" {
      left.add(sheet.barline("left", sheet.forward_sign))
    } else if word.strip_prefix("[") is some(numbers) {
      left.add(sheet.barline("left", sheet.ending(numbers, "start")))
    } else if word.strip_prefix(":|") is some(times) {
      measures[measures.size - 1].add(sheet.barline("right", sheet.backward_sign(times)))
    } else if word == "]" {
      measures[measures.size - 1].add(sheet.barline("right", sheet.ending("", "stop")))
    } else {
      measures.push(replace(edit left, "") + sheet.rest(6))
    }
  }

  order_played(measures.map(measure => measure[..]))
}

// The measures as they're played, with A for the first, or else why the piece is refused.
pub fn order_played(measures: [Str]) -> Text {
  route = play_out(musicxml.parse(sheet.piece(measures))) catch e { return e.message }
  route.order.map(at => "{Char(u8(at) + 'A')}").join("")
}

test played {
  "A B"                                         => "AB"
  "A B :| C"                                    => "ABABC"
  "A |: B :|3 C :| D |: E :|1"                  => "ABBBCCDE"
  "|: A :| |: B :|"                             => "AABB"
  "A |: B C"                                    => "ABC"
  "A [1 B C ] :| [2 D ] E :|"                   => "ABCADEE"
  "A |: B [1,3 C ] :| [2 D ] :| [4 E ] |: F :|" => "ABCBDBCBEFF"
  "A [1,2 B ] :|5 C"                            => "ABABAC"
  "A [1 B :| [2 C D"                            => "ABACD"
  "A [1 B ] :| [2 C ] |: [1 D ] :| [2 E ]"      => "ABACDE"
  "A [1 B ] :| C"                               => "ABAC"
  "A |: B [1 C D :|"                            => "ABCDB"
  "A [1 B ] :| C [1 D ] :| E :|"                => "ABACDCEE"
  "A [1 B ] :| [2 C ] :| D"                     => "ABACD"
  "A [2 B ] :| C"                               => "measure 2: the endings don't number each pass once"
  "|: A |: B :| C :|"                           => "measure 2: a repeat starts inside another"
  "A [1 B ] :| [2 C |: D ] :|"                  => "measure 4: a repeat starts inside another"
  "|: A [1 B ] :| |: [2 C ] D :|"               => "measure 3: a repeat starts inside another"
  "A [1 B ] :| |: [1 C ] :| [2 D ]"             => "ABACD"
  "A [1 B ] :| |: [2 C ] :| [1 D ] :|"          => "ABADC"
  "A [1 B ] :| |: [3 C ]"                       => "measure 3: the endings don't number each pass once"
  "A [1 B ] :| [3 C ]"                          => "measure 2: the endings don't number each pass once"
  "A [1,2 B ] :| [2 C ]"                        => "measure 2: the endings don't number each pass once"
  "A [1 B ] :| C [2 D ]"                        => "measure 4: the endings don't number each pass once"
  "A [1 B ] [2 C ] D :|"                        => "measure 2: the endings have no backward repeat sign"
  "A [1 B :| C ]"                               => "measure 3: an ending stops, but none is open"
}

test "among endings that are rightly numbered, any forward sign is refused as nested" (seed: u64) {
  var rng = random.new(seed), endings = List.filled(2 + rng.below(3), List<Text>())
  var passes = List.filled_by(endings.size + rng.below(3), i => "{i + 1}")
  rng.shuffle(edit passes)
  for i, pass in passes { endings[i % endings.size].push(pass) }

  // Each measure of the endings, with its signs.
  var measures = List<Text>()
  for numbers in endings {
    start = "[{numbers.join(",")} X"
    measures.extend(if rng.below(2) == 0 { ["{start} ] :|"] } else { [start, "X ] :|"] })
  }

  first = 1 + rng.below(measures.size - 1)
  for at in first..measures.size {
    if at == first or rng.below(4) == 0 { measures[at].insert(0, "|: ") }
  }

  (before, after) = (each("A", "|: A"), each("", "Z :|", "|: [1 Y ] :| [2 Z ]"))
  expect played("{before} {measures.join(" ")} {after}")
    == "measure {first + 2}: a repeat starts inside another"
}

test "a section is played up to 99 times" {
  numbers = List.filled_by(98, i => "{i + 1}").join(",")
  expect played("A :|99") == "A".repeat(99)
  expect played("A [{numbers} B ] :| [99 C ]") == "AB".repeat(98) + "AC"
  expect played("A [{numbers} B ] :| C") == "AB".repeat(98) + "AC"
  expect played("A [{numbers},99 B ] :| C")
    == "measure 2: with the pass after its only ending, there are more than 99"

  (outline, word) = each(
    ("A B :|100", "100"),
    ("A B :|0", "0"),
    ("A [{numbers},99,100 B ] :|", "100"),
    ("A [ B ] :|", ""),
  )
  expect played(outline) == "measure 2: expected a pass from 1 to 99, but found \"{word}\""
}

test "a sign may be written on either side of its barline, but not in the middle of a measure" {
  (beat, forward, backward) = (sheet.rest(6), sheet.forward_sign, sheet.backward_sign(""))
  (opening, closing) = (sheet.barline("right", forward), sheet.barline("left", backward))
  expect order_played([beat + opening, beat, closing + beat]) == "ABBC"
  expect order_played([beat, "<barline>{forward}</barline>{beat}<barline>{backward}</barline>"])
    == "ABB"
  expect order_played([beat + sheet.barline("middle", "") + beat]) == "A"
  expect order_played([beat + sheet.barline("middle", backward) + beat])
    == "measure 1: a repeat sign or an ending has to be at the left or the right of its measure"
  expect order_played([beat + sheet.barline("right", sheet.ending("1", "start"))])
    == "measure 1: an ending starts after the last measure"
}
