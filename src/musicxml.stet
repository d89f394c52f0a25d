// Reads what each measure of a MusicXML piece says, in written order.
import ./fraction { Fraction }
import ./jumps
import ./lines { Mistake }
import ./pitch { Pitch, Spelling }
import ./score { Dynamic, MeasureName, Tempo }
import ./xml_file { Element }

// Quarter notes since the start of a measure.
pub type Position = Fraction

// A note that's struck unless a tie holds it. Rests, grace notes and cue notes have none.
pub data WrittenNote {
  onset: Position,
  pitch: Pitch,
  spelling: Spelling,
  voice: Text,
  staff: Staff,
  is_highest: Bool,  // of its voice's notes in its chord, including any that are tied over
  starts_tie: Bool,
  stops_tie: Bool,
  line: Int,
}

// A note that a tie holds needs no dynamic, and so it doesn't matter if its staff is illegible.
pub type Staff = numbered(Int) | illegible(word: Text, line: Int)

pub fn Staff.number(self) -> Int {
  match self {
    :numbered(number) => number
    :illegible(word, line) => fail Mistake {
      line,
      message: "expected a staff's number, but found \"{word}\"",
    }
  }
}

pub type Setting = tempo(Tempo) | dynamic(Dynamic, staff: Int)

// What a score has no way to say.
pub table LeftOut | words: Str {
  grace           | "grace notes"
  ornament        | "ornaments"
  arpeggio        | "arpeggio signs"
  hairpin         | "hairpins"
  dynamic         | "other dynamics"
}

pub data Mark { at: Position, setting: Setting, line: Int }

// Which time through a repeated section, or how many times.
pub type Pass = Int where 1 <= it <= 99

pub data Barline {
  stops_ending: Bool = false,
  backward: Pass? = none,  // its `times`
  has_forward: Bool = false,
  ending: List<Pass> = [],  // the numbers of one that starts here
}

pub data Measure {
  name: MeasureName,
  line: Int,
  length: Position = Fraction(0),
  left: Barline = Barline {},
  right: Barline = Barline {},
  // These are in the file's order.
  notes: List<WrittenNote> = [],
  marks: List<Mark> = [],
  left_out: List<LeftOut> = [],  // each kind once
}

pub fn Measure.mistake(self, line: Int?, message: Str) -> Mistake {
  Mistake { line, message: "measure {@name}: {message}" }
}

pub fn parse(bytes: [u8]) -> List<Measure> {
  root = xml_file.parse(bytes)
  if root.name != "score-partwise" {
    fail root.mistake("expected <score-partwise>, but found <{root.name}>")
  }

  parts = root.children.count(child => child.name == "part")
  if parts > 1 {
    fail Mistake { line: none, message: "expected one part, but found {parts}" }
  }

  var measures = List<Measure>(), divisions: Fraction? = none
  for child in root.required("part").children {
    if child.name == "measure" { measures.push(read_measure(child, edit divisions)) }
  }

  if measures.is_empty() {
    fail Mistake { line: none, message: "there are no measures" }
  }

  measures
}

type Reader {
  measure: Measure,
  divisions: Fraction?,  // of a quarter note
  position: Position = Fraction(0),
  chord: Chord? = none,  // the latest, which more notes may join
}

type Chord {
  onset: Position,
  first: Size,                           // where its notes start among the measure's
  highest: Map<Text, Fraction> = Map(),  // by voice
}

fn read_measure(element: Element, edit divisions: Fraction?) -> Measure {
  number = element.attribute("number") else ""
  name = MeasureName.of(number)
    else fail element.expected("a measure's number, as a word of up to 16 ASCII characters", number)

  var reader = Reader { measure: Measure { name, line: element.line }, divisions }
  for child in element.children {
    reader.add(child) catch e { fail reader.measure.mistake(e.line, e.message) }
  }

  reader.close_chord()
  divisions = reader.divisions
  reader.measure
}

fn Reader.add(edit self, element: Element) {
  match element.name {
    "attributes" => if element.child("divisions") is some(divisions) {
      @divisions = read_divisions(divisions)
    }
    "note" => @add_note(element)
    "sound" => @add_sound(element)
    "direction" => @add_direction(element)
    "barline" => @add_barline(element)
    "forward" => @advance(@duration_of(element))
    "backup" => {
      @position = @position.minus(@duration_of(element))
      if @position.sign() < 0 {
        fail element.mistake("a backup goes past the start of the measure")
      }
    }
    else => {}
  }
}

fn read_divisions(element: Element) -> Fraction {
  if fraction.read(element.text()) is some(number) and number.sign() > 0 { return number }
  fail element.expected("a number of divisions above 0", element.text())
}

fn Reader.duration_of(self, element: Element) -> Fraction {
  duration = element.required("duration")
  divisions = @divisions else fail duration.mistake("a duration comes before any <divisions>")
  if fraction.read(duration.text()) is some(number) and number.sign() >= 0 {
    return number.over(divisions)
  }

  fail duration.expected("a duration", duration.text())
}

fn Reader.advance(edit self, duration: Fraction) {
  @position = @position.plus(duration)
  if @measure.length.is_below(@position) { @measure.length = @position }
}

fn Reader.add_mark(edit self, setting: Setting, element: Element) {
  @measure.marks.push(Mark { at: @position, setting, line: element.line })
}

const no_jumps = "da capo, dal segno and coda jumps can't be imported"

fn Reader.add_sound(edit self, sound: Element) {
  if sound.attribute("dacapo") == "yes"
      or ["dalsegno", "tocoda"].any(name => sound.attributes.has(name)) {
    fail sound.mistake(no_jumps)
  }

  word = sound.attribute("tempo") else return
  tempo = fraction.read(word)?.rounded<Tempo>()
    else fail sound.expected("a tempo from 1 to 1000 beats a minute", word)
  @add_mark(:tempo(tempo), sound)
}

table dynamic_named(name: Str) -> Dynamic? {
  "ppp" or "pppp" or "ppppp" or "pppppp" => :pp
  "fff" or "ffff" or "fffff" or "ffffff" => :ff
  else                                   => Dynamic.from_name(name)
}

fn Reader.add_direction(edit self, direction: Element) {
  // New `words` start wherever the font changes, even in the middle of a jump.
  var joined = ""
  for child in direction.children {
    if child.name == "sound" { @add_sound(child) }
    if child.name != "direction-type" { continue }
    for sign in child.children {
      match sign.name {
        "dynamics" => @add_dynamics(sign, staff_of(direction).number())
        "words" if jumps.is_named_in(sign.full_text) => fail sign.mistake(no_jumps)
        "words" => joined.add(sign.full_text)
        "wedge" => @measure.left_out.push_unique(:hairpin)
        else => {}
      }
    }
  }

  if jumps.is_named_in(joined) { fail direction.mistake(no_jumps) }
}

fn Reader.add_dynamics(edit self, dynamics: Element, staff: Int) {
  for sign in dynamics.children {
    match dynamic_named(sign.name) {
      some(dynamic) => @add_mark(:dynamic(dynamic, staff), sign)
      none => @measure.left_out.push_unique(:dynamic)
    }
  }
}

fn Reader.add_barline(edit self, element: Element) {
  for sign in element.children {
    kind = match sign.name {
      "repeat" => sign.attribute("direction") else ""
      "ending" => sign.attribute("type") else ""
      else => continue
    }

    is_opening = kind is "forward" | "start" and @measure.length.sign() == 0
    is_left = match element.attribute("location") {
      none => is_opening
      some("left") => true
      some("right") => false
      else => fail sign.mistake(
        "a repeat sign or an ending has to be at the left or the right of its measure"
      )
    }

    edit barline = if is_left { @measure.left } else { @measure.right }
    match (sign.name[..], kind) {
      ("repeat", "forward") => barline.has_forward = true
      ("repeat", "backward") => barline.backward = read_pass(sign, sign.attribute("times") else "2")
      ("ending", "start") => for number in (sign.attribute("number") else "").split(',') {
        barline.ending.push(read_pass(sign, number.trim()))
      }
      ("ending", "stop" | "discontinue") => barline.stops_ending = true
      else => fail sign.expected("a kind of {sign.name}", kind)
    }
  }
}

fn read_pass(sign: Element, word: Str) -> Pass {
  if word.to_int() is some(number) and Pass.of(number) is some(pass) { return pass }
  fail sign.expected("a pass from 1 to 99", word)
}

fn Reader.leave_out_signs(edit self, note: Element) {
  if note.has("grace") { @measure.left_out.push_unique(:grace) }
  for child in note.children {
    if child.name != "notations" { continue }
    for sign in child.children {
      @measure.left_out.push_unique(match sign.name {
        "ornaments" if not sign.children.is_empty() => :ornament
        "dynamics" if not sign.children.is_empty() => :dynamic
        "arpeggiate" => :arpeggio
        else => continue
      })
    }
  }
}

fn Reader.add_note(edit self, note: Element) {
  @leave_out_signs(note)
  if not note.has("chord") { @close_chord() }
  if note.has("grace") { return }
  if not note.has("chord") {
    @chord = Chord { onset: @position, first: @measure.notes.size }
    @advance(@duration_of(note))
  }

  edit chord = @chord else fail note.mistake("a <chord> has no note before it")
  if note.has("rest") or note.has("cue") { return }

  written = note.required("pitch")
  (height, spelling) = read_pitch(written)
  voice = note.text_of("voice") else "1"
  edit highest = chord.highest.get_or_insert(voice, height)
  if highest.is_below(height) { highest = height }

  (key, staff, stops_tie) = (key_at(height, written), staff_of(note), has_tie(note, "stop"))

  // With no tie to stop, it's sure to be struck.
  if not stops_tie { _ = staff.number() }

  @measure.notes.push(WrittenNote {
    onset: chord.onset,
    pitch: key,
    spelling,
    voice,
    staff,
    is_highest: false,
    starts_tie: has_tie(note, "start"),
    stops_tie,
    line: note.line,
  })
}

fn has_tie(note: Element, kind: Str) -> Bool {
  note.children.any(child => child.name == "tie" and child.attribute("type") == kind)
}

fn Reader.close_chord(edit self) {
  chord = @chord.take() else return
  for edit note in @measure.notes[chord.first..] {
    note.is_highest = chord.highest.get(note.voice) == Fraction(note.pitch)
  }
}

// Counts semitones as a Pitch does, but may be between two keys, or beyond them.
fn read_pitch(element: Element) -> (Fraction, Spelling) {
  (step, octave) = (element.required("step").text(), element.required("octave").text())
  if step.size == 1
      and pitch.semitones_above_c(step[0]) is some(semitones)
      and octave.to_int() is some(number)
      and 0 <= number <= 9 {
    alter = element.text_of("alter") else "0"
    by = fraction.read(alter) else fail element.expected("a number of semitones", alter)
    natural = Fraction((number + 1) * pitch.octave + semitones)
    return (natural.plus(by), if by.sign() < 0 { :flat } else { :sharp })
  }

  fail element.expected("a step from A to G and an octave from 0 to 9", "{step}{octave}")
}

fn key_at(height: Fraction, element: Element) -> Pitch {
  if not height.is_whole() { fail element.mistake("a note is between two keys") }
  if height.to_int() is some(number) and Pitch.of(number) is some(key) { return key }
  fail element.mistake("a note is below C0 or above G9")
}

fn staff_of(element: Element) -> Staff {
  staff = element.child("staff") else return :numbered(1)
  if staff.text().to_int() is some(number) and number >= 1 { return :numbered(number) }
  :illegible(staff.text(), staff.line)
}
