// Decides which of a bar's notes are struck, and which are held by a tie.
import ./musicxml { WrittenNote }
import ./pitch { Pitch }

// For each key, the voices whose last note of it starts a tie.
type OpenTies = Map<Pitch, Set<Text>>

// The indexes of the notes that are struck, in order. `before` is the bar that's played just
// before.
pub fn struck(notes: [WrittenNote], before: [WrittenNote]) -> List<Size> {
  // A note is silent only if it stops a tie, and its key has a tie to stop.
  claim every i, note in notes {
    result.has(i) or (note.stops_tie and is_tied_from(note.pitch, before, notes, result))
  }

  if not notes.any(note => note.stops_tie) { return List.filled_by(notes.size, i => Size(i)) }

  var open = OpenTies(), found = List<Size>(), next: Size = 0
  for i in in_time_order(before) { follow(edit open, before[i]) }

  order = in_time_order(notes)
  for at, i in order {
    invariant every key: Pitch {
      not is_open(open, key) or is_tied_from(key, before, notes, found)
    }

    invariant every j in order[..at] {
      found.has(j) or (notes[j].stops_tie and is_tied_from(notes[j].pitch, before, notes, found))
    }

    while next < at and notes[order[next]].onset.is_below(notes[i].onset) {
      follow(edit open, notes[order[next]])
      next += 1
    }

    if not (notes[i].stops_tie and is_open(open, notes[i].pitch)) { found.push(i) }
  }

  found.sorted()
}

// Whether a note of the key starts a tie in the bar before, or is struck in this one and starts a
// tie. So two of a bar's notes can't silence each other.
spec fn is_tied_from(
  key: Pitch,
  before: [WrittenNote],
  notes: [WrittenNote],
  struck: [Int],
) -> Bool {
  before.any(note => note.starts_tie and note.pitch == key)
    or any i, note in notes { note.starts_tie and note.pitch == key and struck.has(i) }
}

// Notes that start a tie come last at their moment, so that a unison doesn't let the key go.
fn in_time_order(notes: [WrittenNote]) -> List<Size> {
  claim every i in 0..notes.size { result.has(i) }
  claim every i in result { i < notes.size }

  var order = List.filled_by(notes.size, i => Size(i))
  order.sort_by(i => notes[i].starts_tie)
  order.sort_with((a, b) => notes[a].onset.is_below(notes[b].onset))
  order
}

fn is_open(open: OpenTies, key: Pitch) -> Bool {
  open.get(key) is some(voices) and not voices.is_empty()
}

fn follow(edit open: OpenTies, note: WrittenNote) {
  claim every key: Pitch {
    not is_open(open, key) or is_open(old open, key) or (note.starts_tie and note.pitch == key)
  }

  edit voices = open.get_or_insert(note.pitch, Set())
  if note.starts_tie { voices.add(note.voice) } else { _ = voices.swap_remove(note.voice) }
}
