import ./pieces { Piece }

// Lists every candidate by the rules as they're written, and sorts them all.
fn plain_candidates(piece: Piece, kinds: [Kind]) -> List<(Int, Change)> {
  var found = List<(Int, Change, F64)>()
  (notes, savings) = (piece.score.notes[..], piece.savings())
  for (i, change, saving) in savings {
    note = notes[i]
    (_, _, whole) = savings.first_where(other => other.0 == i and other.1 is :omit)
      else panic("any may be omitted")
    latest = notes.last_where(other => other.is_melody and other.onset <= note.onset)?.onset
    doubled = notes.any(other => {
      other.onset == note.onset
        and other.pitch % 12 == note.pitch % 12
        and (other.is_melody or other.pitch < note.pitch)
    })

    (kind, divisor) = match change {
      :soften(_) => (Kind.soften, 1.0)
      :shift(_) => (Kind.shift, 1.5)
      :omit => (Kind.omit, if doubled { 2.0 } else { 4.0 })
    }

    is_crossing = change is :shift(to) and notes.any(tune => {
      tune.is_melody
        and tune.onset == latest
        and tune.pitch != note.pitch
        and min(to, note.pitch) <= tune.pitch <= max(to, note.pitch)
    })

    if kinds.has(kind) and not is_crossing and saving >= 0.01 and saving >= 0.1 * whole {
      found.push((i, change, saving / divisor))
    }
  }

  found.sorted_by(each => -each.2).map(each => (each.0, each.1))
}

test "every candidate comes out in order, however little room the shortlists start with" (
  seed: u64,
  only_shifts: Bool,
) {
  check_order(pieces.generate(seed, bar_count: 140, notes_per_bar: 3), only_shifts)
}

test "every candidate in a passage comes out in order of the passage's figures" (
  seed: u64,
  only_shifts: Bool,
) {
  check_order(
    pieces.generate(seed, bar_count: 140, notes_per_bar: 3).aimed_anywhere(seed),
    only_shifts,
  )
}

fn check_order(piece: Piece, only_shifts: Bool) {
  kinds: [Kind] = if only_shifts { [Kind.shift][..] } else { Kind.all }
  var (found, _) = find(piece.acoustics, piece.score, piece.focus, kinds, each(1, 1000))
  var listed = List<(Int, Change)>()
  while found.next() is some(candidate) { listed.push((candidate.note, candidate.change)) }

  expect listed == plain_candidates(piece, kinds)
}
