// The text that the command prints.
import unicode
import ./advice { Advice }
import ./blame { Clash, Culprit }
import ./instrument { Instrument, Overtone }
import ./pitch
import ./roughness { Revised, Roughness }
import ./score { Note, Score }
import ./spectrum { Points }
import ./voicing { Change }

const chart_width = 40

fn points(amount: Points) -> Text { amount.to_fixed(2) }

pub fn summary(score: Score, measured: Roughness) -> Text {
  size =
    "{score.notes.size.with_noun("note", "notes")} in {score.bars.size.with_noun("bar", "bars")}"
  ring_out = "{points(measured.ring_out)} of them after the last bar"
  "{size}. Total roughness: {points(measured.total)} points, {ring_out}.\n"
}

pub fn chart(score: Score, measured: Roughness, revised: Revised) -> Text {
  worst = measured.roughest.first() else return "No bar has any roughness to speak of.\n"
  scale = F64(chart_width) / worst.points
  var rows: List<List<Text>> = [["", "written", "revised", "█ remains  ░ removed"]]
  for i, reading in measured.roughest {
    (before, after) = (reading.points, revised.charted[i])
    (length, kept) = (cells(before * scale), cells(min(before, after) * scale))
    drawing = "█".repeat(kept) + "░".repeat(length - kept)
    rows.push(["  bar {score.bars[reading.bar].number}", points(before), points(after), drawing])
  }

  "Roughest bars\n{unicode.format_table(rows, [:left, :right, :right])}"
}

fn cells(length: F64) -> Int {
  length.round().to_int() else panic("a bar fits on the chart")
}

pub fn culprits(instrument: Instrument, score: Score, measured: Roughness) -> Text {
  var rows = List<List<Text>>()
  for reading in measured.roughest {
    number = score.bars[reading.bar].number
    for rank, clash in reading.clashes {
      rows.push([
        if rank == 0 { "  bar {number}" } else { "" },
        percent(clash.points, reading.points),
        bells_of(score, clash, number),
        overtones_of(instrument, score, clash),
      ])
    }
  }

  if rows.is_empty() { return "" }
  "Bells responsible\n{unicode.format_table(rows, [:left, :right])}"
}

fn percent(part: Points, whole: Points) -> Text { "{(100.0 * part / whole).to_fixed(1)}%" }

fn bells_of(score: Score, clash: Clash, bar: Int) -> Text {
  is_one_bell = clash.lower.note == clash.upper.note
  "{bell_of(score, clash.lower, bar)} with {if is_one_bell { "itself" } else { bell_of(score, clash.upper, bar) }}"
}

fn bell_of(score: Score, culprit: Culprit, bar: Int) -> Text {
  note = score.notes[culprit.note]
  struck = score.bar_of(note).number
  if struck == bar { note.name() } else { "{note.name()} (from bar {struck})" }
}

fn overtones_of(instrument: Instrument, score: Score, clash: Clash) -> Text {
  (lower, upper) =
    (overtone_of(instrument, score, clash.lower), overtone_of(instrument, score, clash.upper))
  "{label(lower)} against {label(upper)}"
}

fn overtone_of(instrument: Instrument, score: Score, culprit: Culprit) -> Overtone {
  bell = instrument.bells.get(score.notes[culprit.note].pitch)
    else panic("a score's notes are on the instrument")
  bell.overtones[culprit.overtone]
}

fn label(overtone: Overtone) -> Text {
  frequency = "{overtone.hertz.to_fixed(0)} Hz"
  if overtone.name is some(name) { "{name} {frequency}" } else { frequency }
}

// Lists the suggestions in the score's order.
pub fn suggestions(score: Score, advice: Advice, measured: Roughness, revised: Revised) -> Text {
  if advice.suggestions.is_empty() { return "No change to suggest.\n" }

  rows: List<List<Text>> = advice.suggestions.sorted_by(each => each.note).map(suggestion => {
    note = advice.revision.notes[suggestion.note]
    bar = score.bar_of(note)
    [
      "  bar {bar.number}",
      "beat {bar.beat_at(note.onset).text().without_trailing_zeros()}",
      "line {note.line}",
      instruction(note, suggestion.change),
      "saves",
      points(suggestion.saving),
    ]
  })

  (before, after) = (measured.total, revised.total)
  listing = unicode.format_table(rows, [:left, :left, :left, :left, :left, :right])
  """
    Suggestions
    {listing}
    With all of them, the total is {points(after)} points, which is {percent(before - after, before)} less.
    Take any that you like: each keeps at least half of its saving, whichever others you take.

    """
}

fn instruction(note: Note, change: Change) -> Text {
  match change {
    :soften(dynamic) => "soften {note.name()} from {note.dynamic.name} to {dynamic.name}"
    :shift(key) => {
      direction = if key > note.pitch { "up" } else { "down" }
      "shift {note.name()} {direction} to {pitch.name(key, note.spelling)}"
    }
    :omit => "omit {note.name()}"
  }
}
