import ./pieces { Piece }
import ./plain

fn small_piece(seed: u64) -> Piece {
  pieces.one_of(seed, [:ordinary(bars: 5, notes_per_bar: 4), :wide(bars: 4), :extreme(bars: 4)])
}

test "what's saved beyond a passage is what the plain sum after its end falls by" (seed: u64) {
  piece = small_piece(seed)
  (instrument, notes) = (piece.instrument, piece.score.notes[..])
  focus = passage(piece.acoustics, piece.score, piece.any_passage(seed))
  before = plain.during(instrument, notes, F64(focus.end), F64.infinity())
  for (i, change) in piece.every_change() {
    if not focus.has(notes[i]) { continue }
    revised = plain.revise(notes, [(i, change)])
    after = plain.during(instrument, revised, F64(focus.end), F64.infinity())
    saving = focus.saving_beyond(piece.acoustics, Swap(notes[i], change))
    expect plain.agree(saving, before - after, 1.0 + before + after)
  }
}

test "an overlap, less its part beyond a passage, is the plain sum's up to the end" (seed: u64) {
  piece = small_piece(seed)
  (instrument, notes) = (piece.instrument, piece.score.notes[..])
  focus = passage(piece.acoustics, piece.score, piece.any_passage(seed))
  changes = piece.every_change().filter(((i, _)) => focus.has(notes[i]))
  for (i, first) in changes {
    for (j, second) in changes {
      if j >= i { break }
      a = (notes[i], first)
      b = (notes[j], second)
      whole = plain.overlap(instrument, a, b)
      beyond = focus.overlap_beyond(piece.acoustics, Swap(a.0, a.1), Swap(b.0, b.1))
      within = plain.overlap(instrument, a, b, F64(focus.end))
      expect plain.agree(whole - beyond, within, 1.0 + whole.abs() + beyond.abs())
    }
  }
}

test "a note on a passage's first barline is in it, and one on its last isn't" {
  piece = pieces.of(
    "C4 262 0 9",
    "reach h C4 C4 stretch 0 travel 9\nbar 1 beats 1 tempo 1000\n1.9999 C4 f h\n"
      + "bar 2\n1 C4 f h\n1.9999 C4 f h\nbar 3\n1 C4 f h",
  )
  focus = passage(piece.acoustics, piece.score, Span { start: 1, end: 2 })
  expect piece.score.notes.map(note => focus.has(note)) == [false, true, true, false]
  expect piece.score.notes.all(note => whole_piece(piece.score).has(note))
}
