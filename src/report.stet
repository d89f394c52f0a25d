// The text that the command prints, a section at a time.
import ./advice { Advice }
import ./blame { Culprit }
import ./columns { Columns }
import ./focus { Focus }
import ./instrument { Instrument, Overtone }
import ./pitch
import ./roughness { Revised, Roughness }
import ./score { Bar, Note, Score }
import ./spectrum { Points }
import ./voicing { Change }

pub type Section = List<u8>

const chart_width = 40

// Every drawing is a part of this.
const cell_bytes = "█".size
const longest_drawing: Text = "█".repeat(chart_width) + "░".repeat(chart_width)

fn points(amount: Points) -> Text { amount.to_fixed(2) }

fn percent(part: Points, whole: Points) -> Text { (100.0 * part / whole).to_fixed(1) }

// How each of a bar's rows begins.
fn add_bar(edit text: Text, bar: Bar) {
  text.add("  bar {bar.number}")
  if bar.measure is some(name) { text.add(" (measure {name})") }
}

pub fn summary(score: Score, focus: Focus, measured: Roughness) -> Section {
  struck = score.notes_of(focus.bars)
  (notes, total) = ((struck.end - struck.start).with_noun("note", "notes"), points(measured.total))
  figures = if focus.is_whole_piece() {
    "Total roughness: {total} points, {points(measured.ring_out)} of them after the last bar"
  } else {
    "Roughness there: {total} points"
  }

  "{notes} in {place(score, focus)}. {figures}.\n".into_bytes()
}

fn place(score: Score, focus: Focus) -> Text {
  if focus.is_whole_piece() { return score.bars.size.with_noun("bar", "bars") }
  (first, last) = (score.bars[focus.bars.start].number, score.bars[focus.bars.end - 1].number)
  if first == last { "bar {first}" } else { "bars {first} to {last}" }
}

pub fn chart(score: Score, measured: Roughness, revised: Revised) -> Section {
  worst = measured.roughest.first() else return copy "No bar has any roughness to speak of.\n".bytes
  scale = F64(chart_width) / worst.points
  var rows = Columns([:left, :right, :right])
  for title in ["", "written", "revised"] { rows.add_cell(title) }
  rows.text.add("█ remains  ░ removed")
  rows.end_row()
  for i, reading in measured.roughest {
    (before, after) = (reading.points, revised.charted[i])
    (length, kept) = (cells(before * scale), cells(min(before, after) * scale))
    add_bar(edit rows.text, score.bars[reading.bar])
    rows.end_cell()
    rows.add_cell(points(before))
    rows.add_cell(points(after))
    rows.text.add(longest_drawing[(chart_width - kept) * cell_bytes..][..length * cell_bytes])
    rows.end_row()
  }

  rows.lay_out("Roughest bars\n")
}

fn cells(length: F64) -> Int {
  length.round().to_int() else panic("a bar fits on the chart")
}

pub fn culprits(instrument: Instrument, score: Score, measured: Roughness) -> Section {
  var rows = Columns([:left, :right, :left]), labels = List.filled(pitch.count, List<Text>())
  for reading in measured.roughest {
    bar = score.bars[reading.bar]
    for rank, clash in reading.clashes {
      if rank == 0 { add_bar(edit rows.text, bar) }
      rows.end_cell()
      rows.text.add("{percent(clash.points, reading.points)}%")
      rows.end_cell()
      add_bell(edit rows.text, score, clash.lower, reading.bar)
      rows.text.add(" with ")
      if clash.upper.note == clash.lower.note {
        rows.text.add("itself")
      } else {
        add_bell(edit rows.text, score, clash.upper, reading.bar)
      }

      rows.end_cell()
      add_overtone(edit rows.text, edit labels, instrument, score, clash.lower)
      rows.text.add(" against ")
      add_overtone(edit rows.text, edit labels, instrument, score, clash.upper)
      rows.end_row()
    }
  }

  if rows.text.is_empty() { [] } else { rows.lay_out("Bells responsible\n") }
}

fn add_bell(edit text: Text, score: Score, culprit: Culprit, bar: Size) {
  note = score.notes[culprit.note]
  text.add(note.name())
  if note.onset < score.bars[bar].start { text.add(" (from bar {score.bar_of(note).number})") }
}

// `labels` keeps those that have been made, by pitch and overtone.
fn add_overtone(
  edit text: Text,
  edit labels: [List<Text>],
  instrument: Instrument,
  score: Score,
  culprit: Culprit,
) {
  key = score.notes[culprit.note].pitch
  labels[key].grow_to(culprit.overtone + 1, "")
  edit known = labels[key][culprit.overtone]
  if known.is_empty() {
    bell = instrument.bells.get(key) else panic("a score's notes are on the instrument")
    known = label(bell.overtones[culprit.overtone])
  }

  text.add(known)
}

fn label(overtone: Overtone) -> Text {
  frequency = "{overtone.hertz.to_fixed(0)} Hz"
  if overtone.name is some(name) { columns.safe("{name} {frequency}") } else { frequency }
}

// Lists the suggestions in the score's order.
pub fn suggestions(advice: Advice) -> Section {
  if advice.suggestions.is_empty() { return copy "No change to suggest.\n".bytes }

  score = advice.score
  var in_order = copy advice.suggestions, bar = 0
  in_order.sort_by_int(suggestion => suggestion.note)
  var rows = Columns([:left, :left, :left, :left, :left, :right])
  for suggestion in in_order {
    note = score.notes[suggestion.note]
    while score.bars[bar].end <= note.onset { bar += 1 }
    add_bar(edit rows.text, score.bars[bar])
    rows.end_cell()
    rows.text.add("beat {score.bars[bar].beat_at(note.onset).text().without_trailing_zeros()}")
    rows.end_cell()
    rows.text.add("line {note.line}")
    rows.end_cell()
    add_instruction(edit rows.text, note, suggestion.change)
    rows.end_cell()
    rows.add_cell("saves")
    rows.add_cell(points(suggestion.saving))
    rows.end_row()
  }

  rows.lay_out("Suggestions\n")
}

fn add_instruction(edit text: Text, note: Note, change: Change) {
  match change {
    :soften(dynamic) => text.add("soften {note.name()} from {note.dynamic.name} to {dynamic.name}")
    :shift(key) => {
      direction = if key > note.pitch { "up" } else { "down" }
      text.add("shift {note.name()} {direction} to {pitch.name(key, note.spelling)}")
    }
    :omit => text.add("omit {note.name()}")
  }
}

pub fn outcome(advice: Advice, focus: Focus, measured: Roughness, revised: Revised) -> Section {
  if advice.suggestions.is_empty() { return [] }

  (before, after) = (measured.total, revised.total)
  subject = if focus.is_whole_piece() { "the total" } else { "the roughness there" }
  """
    With all of them, {subject} is {points(after)} points, which is {percent(before - after, before)}% less.
    Take any that you like: each keeps at least half of its saving, whichever others you take.

    """.into_bytes()
}
