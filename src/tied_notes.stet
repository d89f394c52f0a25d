// Decides which of a bar's notes are struck, and which are held by a tie.
import ./musicxml { WrittenNote }
import ./pitch { Pitch }

// For each key, the voices whose last note of it starts a tie.
type OpenTies = Map<Pitch, Set<Text>>

// The indexes of the notes that are struck, in order. `before` is the bar that's played just
// before.
pub fn struck(notes: [WrittenNote], before: [WrittenNote]) -> List<Size> {
  var is_held = List.filled(notes.size, false)
  if notes.any(note => note.stops_tie) {
    var open = OpenTies(), next: Size = 0
    for i in in_time_order(before) { follow(edit open, before[i]) }

    order = in_time_order(notes)
    for i in order {
      while notes[order[next]].onset.is_below(notes[i].onset) {
        follow(edit open, notes[order[next]])
        next += 1
      }

      is_held[i] =
        notes[i].stops_tie and open.get(notes[i].pitch) is some(voices) and not voices.is_empty()
    }
  }

  List.filled_by(notes.size, i => Size(i)).filter(i => not is_held[i])
}

// Notes that start a tie come last at their moment, so that a unison doesn't let the key go.
fn in_time_order(notes: [WrittenNote]) -> List<Size> {
  var order = List.filled_by(notes.size, i => Size(i))
  order.sort_by(i => notes[i].starts_tie)
  order.sort_with((a, b) => notes[a].onset.is_below(notes[b].onset))
  order
}

fn follow(edit open: OpenTies, note: WrittenNote) {
  edit voices = open.get_or_insert(note.pitch, Set())
  if note.starts_tie { voices.add(note.voice) } else { _ = voices.swap_remove(note.voice) }
}
