import ./arranger
import ./complaints
import ./sheet {
  backup, chord, direction, divisions, dynamic, forward, note, piece, rest, staff, tempo, tie_start,
  tie_stop, voice,
}
import ./pitch

const bells = "C4 262 0 9\nD4 294 0 9\nEb4 311 0 8\nE4 330 0 8\nG4 392 0 7"
const player_text = """
  reach r C4 G4 stretch 5 travel 30
  reach l C4 G4 stretch 5 travel 30
  reach melody C4 G4 stretch 5 travel 30
  voice 1 r melody
  voice 2 l
  voice 3 r
  voice 4 melody melody
  """

// The score after its reach lines, on one line, or else why it's refused.
fn outcome(measures: [Str]) -> Text {
  imported = convert(piece(measures), player.parse(player_text), instrument.parse(bells)) catch e {
    return complaints.text(e)
  }

  imported.score.lines()[3..].join("; ")
}

// The notes of a piece with one measure.
fn notes_of(parts: [Text]) -> Text {
  outcome([tempo("60") + parts.join("")]).cut_text("measure 1; ").1 else panic("it has notes")
}

test "notes follow by beat, then from low to high, and only a chord's highest is melody" {
  lower = note("D4", 3, voice(2)) + note("C4", 3, voice(2))
  expect notes_of([note("G4"), note("E4-1", 6, chord), backup(6), lower])
    == "1 D4 mf l; 1 Eb4 mf r; 1 G4 mf r melody; 1.5 C4 mf l"
}

test "a key that's written twice is struck as melody if either is, and else as the first" {
  (sharp, flat) = (note("D4+1", 6, voice(2)), note("E4-1", 6, voice(3)))
  expect notes_of([sharp, backup(6), flat]) == "1 D#4 mf l"
  expect notes_of([flat, backup(6), sharp]) == "1 Eb4 mf r"
  expect notes_of([sharp, backup(6), note("E4-1"), backup(6), note("D4+1")]) == "1 Eb4 mf r melody"
  expect notes_of([note("E4-1", 6, tie_start), note("E4-1", 6, tie_stop), backup(6), sharp])
    == "1 Eb4 mf r melody; 2 D#4 mf l"

  // These two are on one beat once it's rounded.
  late = forward(1) + note("C4", 99_999, voice(3))
  expect notes_of([divisions("100000"), late, backup(100_000), note("C4", 9, voice(2))])
    == "1 C4 mf r"
}

test "a tie stop is silent just if some voice's last earlier note of that key starts a tie" {
  (start, stop, plain) = (note("C4", 6, tie_start), note("C4", 6, tie_stop), note("C4"))
  (small, lower) = (note("C4", 6, "<cue/>") + note("C4", 6, "<grace/>"), note("C4", 6, voice(2)))
  (written, beats) = each(
    (stop, "1"),
    (start + stop + stop, "1 3"),
    (start + plain + stop, "1 2 3"),
    (start + note("C4", 6, tie_start + tie_stop) + note("B3+1", 6, tie_stop), "1"),
    (start + small + stop, "1"),
    (note("C4", 6, "<cue/>{tie_start}") + stop, "2"),
    (start + lower + stop, "1 2"),
    (start + note("C4", 6, chord) + stop, "1"),
    (forward(6) + stop + backup(12) + start, "1"),
    (stop + start, "1 2"),
  )
  expect notes_of([written]).split_text("; ").map(line => copy line.cut(' ').0).join(" ") == beats

  // A note at the same moment isn't earlier.
  expect notes_of([note("C4", 6, tie_start + voice(2)), backup(6), stop]) == "1 C4 mf r melody"
}

test "a tie holds a note in the next bar, but not in the one after" {
  (start, stop) = (tempo("60") + note("C4", 6, tie_start), note("C4", 6, tie_stop))
  expect outcome([start, stop]).ends_with("measure 2")
  expect outcome([start, rest(6), stop]).ends_with("measure 3; 1 C4 mf r melody")
}

test "a tie never silences a key that wasn't struck earlier" (seed: u64) {
  arrangement = arranger.generate(seed)
  (who, carillon) = (player.parse(arranger.player_text), instrument.parse(arranger.bells_text))
  var first_struck = Map<Int, (Int, Text)>(), bar = 0
  for line in convert(arrangement.xml, who, carillon).score.lines() {
    words = line.words().list()
    bar += Int(words[0] == "bar")
    (key, _) = pitch.parse(words[1]) else continue
    if not first_struck.has(Int(key) - 60) { first_struck[Int(key) - 60] = (bar, words[0]) }
  }

  expect first_struck == arrangement.first_played
}

test "a tempo lasts until the next, which has to come at a barline" {
  restated = rest(3) + tempo("60.00004") + rest(3) + tempo("72.50")
  expect outcome([tempo("50") + rest(6) + backup(6) + tempo("60"), restated, rest(2)])
    == "bar 1 beats 1 tempo 60 measure 1; bar 2 beats 1 tempo 60 measure 2; "
      + "bar 3 beats 0.3333 tempo 72.5 measure 3"
  expect outcome([tempo("60") + rest(6), rest(3) + tempo("61") + rest(3)])
    == "2: measure 2: the tempo changes inside the measure"
  expect outcome([each(rest(6), rest(3) + tempo("60") + rest(3)), tempo("60") + rest(6)])
    == "1: measure 1: the first measure has to start with a tempo"
}

test "only a note that's struck needs its voice's line, its staff and its bell" {
  cue = note("B7", 6, voice(9) + "<cue/>")
  expect outcome([tempo("60") + cue]) == "bar 1 beats 1 tempo 60 measure 1"
  expect outcome([tempo("60") + note("C4") + backup(6) + note("C4", 6, voice(9))])
    == "1: measure 1: the player's file has no line for voice 9"
  expect outcome([tempo("60") + note("B7", 6, tie_stop)])
    == "1: measure 1: the instrument has no B7"

  (wrong, message) = each(
    (voice(9), "the player's file has no line for voice 9"),
    (staff(0), `expected a staff's number, but found "0"`),
  )
  (start, stop) = (tempo("60") + note("C4", 6, tie_start), note("C4", 6, tie_stop + wrong))
  expect outcome([start, stop]).ends_with("; bar 2 beats 1 tempo 60 measure 2")

  // Nothing holds it the second time.
  opening = sheet.barline("left", sheet.forward_sign)
  closing = sheet.barline("right", sheet.backward_sign(""))
  expect outcome([start, opening + stop + closing]) == "2: measure 2: {message}"
}

test "a mistake inside a measure is named before one in the repeats" {
  unopened = tempo("60") + note("C4") + sheet.barline("right", sheet.ending("", "stop"))
  expect outcome([unopened]) == "1: measure 1: an ending stops, but none is open"
  expect outcome([unopened, note("C4", 6, voice(9))])
    == "2: measure 2: the player's file has no line for voice 9"
}

test "what a typed score is refused for is traced to its place in the piece" {
  (written, message) = each(
    (note("C4") + "\n" + note("C3+1"), "3: measure 2: the instrument has no C#3"),
    ("", `2: measure 2: expected a number of beats above 0 and up to 1000, but found "0"`),
    (
      rest(6006),
      `2: measure 2: expected a number of beats above 0 and up to 1000, but found "1001"`,
    ),
    (rest(Int.max_value()), "2: measure 2: it has over 1000 beats"),
    (
      tempo("0") + rest(6),
      `2: measure 2: expected a tempo from 1 to 1000 beats a minute, but found "0"`,
    ),
    (
      tempo("fast"),
      `2: measure 2: expected a tempo from 1 to 1000 beats a minute, but found "fast"`,
    ),
    (rest(6) + note("C4", 0), "2: measure 2: bar 2 has no beat 2"),
    (
      note("C4", 6, voice(4)) + note("G4", 6, chord + voice(4)),
      `2: measure 2: expected the limb that plays the note before "melody"`,
    ),
  )
  expect outcome([tempo("60") + note("C4") + note("D4"), written, note("C4")]) == message
}

fn imported(measures: [Text]) -> Imported {
  text = piece(measures.map(each => each[..]))
  convert(text, player.parse(player_text), instrument.parse(bells))
}

fn dynamics_of(measures: [Text]) -> Text {
  notes = imported(measures).score.lines().filter(line => line[0].is_digit())
  notes.map(line => copy line.words().list()[2]).join(" ")
}

test "staff 1's dynamic sets every staff, and another's sets its own and wins at the same moment" {
  // One beat on three staves, from low to high.
  beat = note("C4") + note("D4", 6, chord + staff(2)) + note("E4", 6, chord + staff(3))
  (start, soft, loud) = (tempo("60") + beat, dynamic("pppp", staff(2)), dynamic("ffffff"))
  expect dynamics_of([start + soft + beat, beat + loud + beat])
    == "mf mf mf mf pp mf mf pp mf ff ff ff"

  // The end of one measure is the same moment as the start of the next.
  (before, after) = each(("", soft + loud), ("", loud + soft), (soft, loud), (loud, soft))
  expect dynamics_of([start + before, after + beat]) == "mf mf mf ff pp ff"
}

test "a dynamic goes by its moment, and not by its place in the file" {
  late = forward(9) + dynamic("p") + backup(3) + dynamic("mp") + dynamic("f") + backup(6)
  expect dynamics_of([tempo("60") + late + note("C4") + note("D4"), note("C4")]) == "mf f p"
}

fn in_ending(number: Str, written: Str) -> Text {
  closing = sheet.ending("", "stop") + sheet.backward_sign("")
  sheet.barline("left", sheet.ending(number, "start")) + written + sheet.barline("right", closing)
}

test "a mark at the very end of a measure belongs to that measure's side of an ending" {
  (first, second) = (note("D4") + dynamic("pp"), note("E4") + dynamic("ff"))
  body = tempo("60") + note("C4") + dynamic("f")
  expect dynamics_of([body, in_ending("1", first), in_ending("2", second), note("G4")])
    == "mf f mf f ff"
}

test "if a piece opens with its first ending, the second keeps that tempo but not its dynamics" {
  first = in_ending("1", tempo("60") + dynamic("pp") + note("C4"))
  expect outcome([first, each(in_ending("2", note("D4")), note("D4"))])
    .ends_with("; bar 2 beats 1 tempo 60 measure 2; 1 D4 mf r melody")
}

test "with no tempo to go back to, an ending keeps that of the measure written before it" {
  lone = in_ending("1", tempo("60") + note("C4"))
  first = sheet.barline("left", sheet.forward_sign) + in_ending("1", tempo("80") + note("D4"))
  expect outcome([lone, first, in_ending("2", note("E4"))])
    .ends_with("; bar 3 beats 1 tempo 80 measure 3; 1 E4 mf r melody")
}

test "each measure from which something is left out is named once" {
  (sign, words) = each(
    (note("G4", 6, "<grace/>"), "grace notes"),
    (note("G4", 6, "<notations><ornaments><turn/></ornaments></notations>"), "ornaments"),
    (note("G4", 6, "<notations/><notations><arpeggiate/></notations>"), "arpeggio signs"),
    (note("G4", 6, "<notations><dynamics><f/></dynamics></notations>"), "other dynamics"),
    (direction("<wedge type='crescendo'/>"), "hairpins"),
    (dynamic("fp"), "other dynamics"),
  )
  plain = tempo("60") + note("C4", 6, "<notations><ornaments/><fermata/></notations>")
  measures: List<Text> = [plain, sign + sign + plain, plain]
  expect imported(measures).warnings == ["measure 2: left out {words}"]
  expect dynamics_of(measures).words().all(word => word == "mf")
}

test "a repeated measure is named once, and a mistake after it is still traced to its own" {
  twice =
    tempo("60") + note("C4") + dynamic("sfz") + sheet.barline("right", sheet.backward_sign(""))
  expect imported([twice]).warnings == ["measure 1: left out other dynamics"]
  expect outcome([twice, note("C3"), note("C4")]) == "2: measure 2: the instrument has no C3"
}
