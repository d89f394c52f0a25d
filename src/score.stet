// An arrangement: its bars, its notes, and the hands and feet that play them.
import ./pitch { Pitch, Spelling }

// Time from the start of the piece. Whole numbers make "at the same moment" exact.
pub type Microseconds = Size

pub const second = 1_000_000

pub type Beats = Decimal(4)
pub type Tempo = Decimal(4)

const minute = 60 * second

pub fn duration(beats: Beats, tempo: Tempo) -> Int { beats.units * minute / tempo.units }

pub table Dynamic | decibels: F64 | softer: Dynamic? {
  pp              | -12.0         | none
  p               | -8.0          | :pp
  mp              | -4.0          | :p
  mf              | 0.0           | :mp
  f               | 4.0           | :mf
  ff              | 8.0           | :f
}

pub type Stretch = u8 where 0 <= it <= 127
pub type Travel = u16 where 1 <= it <= 10_000

// A hand or a foot, with the reach that the player stated for it.
pub data Limb {
  id: u32,
  lowest: Pitch,
  highest: Pitch,
  stretch: Stretch,  // the widest interval that it can strike at once, in semitones
  travel: Travel,    // how many semitones it can move in a second
}

// A long score's notes are much of the program's memory, so their fields are narrow, and a note's
// bar and beat are worked out from its onset.
pub data Note {
  onset: Microseconds,
  line: Int,
  limb: Limb,
  pitch: Pitch,
  spelling: Spelling,
  dynamic: Dynamic,
  is_melody: Bool,
}

pub fn Note.name(self) -> Str { pitch.name(@pitch, @spelling) }

// What a bar is called in the player's sheet music. It's one word, and isn't a comment.
pub type MeasureName = Text
  where 1 <= it.size <= 16 and it[0] != '#' and it.bytes.all(byte => byte is '!'..='~')

// Each bar starts where the one before it ends, and the first starts at 0.
pub data Bar {
  number: Int,
  measure: MeasureName?,
  start: Microseconds,
  end: Microseconds,
  tempo: Tempo,
}

// The beat of a note that's struck at `onset`. `duration` rounds down, so this rounds up.
pub fn Bar.beat_at(self, onset: Microseconds) -> Beats {
  Beats.units(((onset - @start) * @tempo.units).ceil_div(minute)) + 1
}

// The indexes from `start` up to, but not including, `end`.
pub data Span { start: Size = 0, end: Size = 0 }

pub fn Span.indexes(self) -> List<Size> { List.filled_by(@end - @start, i => Size(@start + i)) }

pub type Score {
  pub readonly bars: List<Bar>,
  pub readonly notes: List<Note>,
  // How many notes come before each barline.
  counts: List<Size>,
}
  claim is_in_time_order(@notes) and have_own_lines(@notes)

pub spec fn is_in_time_order(notes: [Note]) -> Bool {
  every later in 0..notes.size {
    every earlier in 0..later { notes[earlier].onset <= notes[later].onset }
  }
}

// So rewriting one note's line can't change another note.
pub spec fn have_own_lines(notes: [Note]) -> Bool { notes.all_distinct(note => note.line) }

pub fn Score.new(take bars: List<Bar>, take notes: List<Note>) -> Score {
  proved require have_own_lines(notes)

  sorted = if notes.is_sorted_by(note => note.onset) {
    notes
  } else {
    notes.sorted_by(note => note.onset)
  }

  var counts: List<Size> = [0], count: Size = 0
  for bar in bars {
    while count < sorted.size and sorted[count].onset < bar.end { count += 1 }
    counts.push(count)
  }

  Score { bars, notes: sorted, counts }
}

pub inline fn Score.notes_in(self, bar: Size) -> Span {
  Span { start: @counts[bar], end: @counts[bar + 1] }
}

pub fn Score.notes_of(self, bars: Span) -> Span {
  Span { start: @counts[bars.start], end: @counts[bars.end] }
}

// The notes that are struck together with the one at `index`, including it.
pub inline fn Score.chord_of(self, index: Size) -> [Note] {
  var start = index, end = index + 1
  while start > 0 and @notes[start - 1].onset == @notes[index].onset { start -= 1 }
  while end < @notes.size and @notes[end].onset == @notes[index].onset { end += 1 }
  @notes[start..end]
}

// The index of the bar that's playing at `time`, or of the nearest one.
pub fn Score.bar_at(self, time: Int) -> Size {
  min(@bars.partition_point(bar => bar.end <= time), @bars.size - 1)
}

pub fn Score.bar_of(self, note: Note) -> read Bar { @bars[@bar_at(note.onset)] }

// The index of the first note that's struck at `time` or later.
pub fn Score.first_note_from(self, time: Int) -> Size {
  @notes.partition_point(note => note.onset < time)
}
