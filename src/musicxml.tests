import ./complaints
import ./score { Beats }
import ./sheet { backup, chord, divisions, forward, note, piece, rest, tie_start, tie_stop }

fn shown(position: Position) -> Text {
  (position.rounded<Beats>() else panic("it's short")).text().without_trailing_zeros()
}

// A measure's notes, with a star on each chord's highest, and then its length.
fn notes_of(parts: [Text]) -> Text {
  measure = parse(piece([parts.join("")]))[0]
  notes = measure.notes.map(each => {
    "{shown(each.onset)} {pitch.name(each.pitch, each.spelling)}{"*".repeat(Int(each.is_highest))}, "
  })

  notes.join("") + shown(measure.length)
}

test "a measure is as long as its longest voice, even through a change of divisions" {
  expect notes_of([note("C4", 2), note("D4", 2), backup(4), rest(3), note("E4", 6), backup(9)])
    == "0 C4*, 0.3333 D4*, 0.5 E4*, 1.5"
  expect notes_of([note("C4", 2), divisions("1.5"), note("D4", 1), note("E4", 3), forward(3)])
    == "0 C4*, 0.3333 D4*, 1 E4*, 5"
}

test "cue notes take time but aren't struck, and grace notes take none" {
  (cue, grace) = (note("D4", 6, "<cue/>"), note("F4", 6, "<grace/>"))
  expect notes_of([cue, note("E4"), grace, note("G4")]) == "1 E4*, 2 G4*, 3"
}

test "a note's ties are its `tie`s, and not what's only drawn" {
  both = note("E4", 6, tie_start + tie_stop)
  drawn = note("G4", 6, "{tie_start}<notations><tied type='stop'/></notations>")
  notes = parse(piece([both + drawn]))[0].notes
  expect notes.map(each => (each.starts_tie, each.stops_tie)) == [(true, true), (true, false)]
}

test "a chord's highest note may be tied over, but isn't a cue note or another voice's" {
  (low, high) = (note("C4"), note("G4", 12, chord))
  expect notes_of([low, high, note("E4", 6, chord), low]) == "0 C4, 0 G4*, 0 E4, 1 C4*, 2"
  expect notes_of([note("G4", 6, tie_stop), note("C4", 6, chord)]) == "0 G4*, 0 C4, 1"
  expect notes_of([low, note("G4", 6, "{chord}<cue/>")]) == "0 C4*, 1"
  expect notes_of([low, note("G4", 6, "{chord}<voice>2</voice>")]) == "0 C4*, 0 G4*, 1"
}

test "a black key is a flat just if its note was flattened" {
  expect notes_of(["G4-1", "F4+1.0", "C4-2", "E4+2", "C4-1"].map(key => note(key)))
    == "0 Gb4*, 1 F#4*, 2 Bb3*, 3 F#4*, 4 B3*, 5"
}

fn mistake_in_piece(text: Str) -> Text { complaints.about(() => parse(text)) }

test mistake_in_piece {
  "<score-timewise/>"                               => "1: expected <score-partwise>, but found <score-timewise>"
  "<score-partwise/>"                               => "1: <score-partwise> has no <part>"
  "<score-partwise><part/></score-partwise>"        => "0: there are no measures"
  "<score-partwise><part/><part/></score-partwise>" => "0: expected one part, but found 2"
}

test "a measure's number has to be a name that a score can give" {
  number = each("", "#1", "1 tempo 9", "1&#10;1", "ß", "12345678901234567")
  expect mistake_in_piece(piece([""]).replace("'1'", "'{number}'"))
    .starts_with("1: expected a measure's number")
}

test "a mistake names its line and its measure" {
  (written, message) = each(
    (note("C4+0.5"), "a note is between two keys"),
    (note("C4+0.25", 6, tie_stop), "a note is between two keys"),
    (note("C0-1"), "a note is below C0 or above G9"),
    (note("H4"), `expected a step from A to G and an octave from 0 to 9, but found "H4"`),
    (note("C4#"), `expected a number of semitones, but found "#"`),
    (note("C4", -1), `expected a duration, but found "-1"`),
    (note("C4", 6, "<staff>0</staff>"), `expected a staff's number, but found "0"`),
    (note("C4", 6, chord), "a <chord> has no note before it"),
    ("<note><rest/></note>", "<note> has no <duration>"),
    (rest(6).replace("rest", "unpitched"), "<note> has no <pitch>"),
    (rest(6) + backup(7), "a backup goes past the start of the measure"),
    (divisions("0"), `expected a number of divisions above 0, but found "0"`),
  )
  expect mistake_in_piece(piece([note("C4"), written])) == "2: measure 2: {message}"
  expect mistake_in_piece(piece([rest(6)]).replace(divisions("6"), ""))
    == "1: measure 1: a duration comes before any <divisions>"
}
