import ./candidates { Kind }
import ./pieces { Piece }
import ./score { Span }

fn line_up(piece: Piece, effort_left: Int) -> List<Candidate> {
  var (found, _) = candidates.find(piece.acoustics, piece.score, piece.focus, Kind.all, 4)
  var listed = List<Candidate>()
  var ranking = Ranking {
    ..Ranking(piece.instrument, piece.acoustics, piece.score, piece.focus),
    effort_left,
  }

  while ranking.next(edit found) is some(candidate) { listed.push(candidate) }
  listed
}

// Omitting either note of a duet saves the same.
fn duets(hertz: Int) -> Piece {
  duet = "1 C4 p hand\n1.5 D4 f hand\n"
  pieces.of(
    "C4 262 0 2\nD4 {hertz} -3 1",
    "reach hand C4 D4 stretch 2 travel 9\nbar 1 beats 99 tempo 60\n{duet}bar 2\n{duet}",
  )
}

test "candidates of equal merit come in the referee's order" {
  piece = duets(each(270..300))
  var referee = Referee(piece.instrument, piece.acoustics.horizon)
  keys = line_up(piece, effort_in_all).map(each => {
    (-each.merit_of(referee.saving(piece.score, each.note, each.change)), each.note)
  })

  expect keys.size == 8 and keys.is_sorted()
}

test "in a passage, candidates of equal merit come in the order of the score" {
  piece = duets(each(270..300)).aimed_at(Span { start: 1, end: 2 })
  expect piece.advise([:omit], 1).suggestions.map(each => each.note) == [2]
}

test "no candidate is lost when the effort runs out" {
  piece = duets(294)
  all = line_up(piece, 0).sorted_by(each => (each.note, each.merit))
  listed = line_up(piece, each(0..10) * effort_for_a_call)
  expect listed.sorted_by(each => (each.note, each.merit)) == all
}

fn refrain(bar_count: Int) -> Piece {
  var text = "reach hand C4 D4 stretch 2 travel 9\n"
  for bar in 1..bar_count + 1 {
    text += "bar {bar} beats 2 tempo 60\n1 C4 p hand\n1.5 D4 f hand\n"
  }

  pieces.of("C4 262 0 2\nD4 294 -3 1", text)
}

test "notes that sound alike share a verdict, so a long refrain is in the referee's order" {
  piece = refrain(1000)
  var referee = Referee(piece.instrument, piece.acoustics.horizon)
  keys = line_up(piece, effort_in_all).map(each => {
    (-each.merit_of(referee.saving(piece.score, each.note, each.change)), each.note)
  })

  expect keys.size == 4000 and keys.is_sorted()
}

test "with no effort left, candidates of equal merit come in the order of the score" {
  notes = line_up(refrain(1000), 0)
    .filter(each => each.change is :omit and each.note % 2 == 0 and 100 <= each.note < 1900)
    .map(each => each.note)
  expect notes.size == 900 and notes.is_sorted()
}
