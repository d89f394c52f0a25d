import ./candidates { Kind }
import ./performance { Performance }
import ./pieces
import ./plain
import ./score_file
import ./voicing

test "only the changed words differ, and each change leaves a comment" {
  opening = "reach f C3 C6 stretch 30 travel 9\nbar 1 beats 4 tempo 60  # slow\n\n"
  piece = pieces.of(
    "Eb4 311 0 9\nEb5 622 0 9",
    "{opening}3 Eb4 mp f\n 2\tEb4 f f #ß\n1 Eb4 mp  f\n4 Eb4 f f melody",
  )
  var revision = Revision(piece.instrument, piece.score)
  revision.add(0, :soften(:p))
  revision.add(1, :shift(75))
  revision.add(2, :omit)

  expect apply(piece.score_text, revision)
    == "{opening}# omitted: 3 Eb4 mp f\n 2\tEb5 f f #ß  # was Eb4\n1 Eb4 p   f  # was mp\n"
      + "4 Eb4 f f melody\n"
}

test "the rewritten score reads back as the written one with the suggestions taken" (seed: u64) {
  piece = pieces.generate(seed, bar_count: 6, notes_per_bar: 6)
  found = piece.advise(Kind.all, 99)
  read_back = score_file.parse(apply(piece.score_text, found.revision), piece.instrument)
  changes: List<(Int, voicing.Change)> = found.suggestions.map(each => (each.note, each.change))

  expect read_back.bars == piece.score.bars
  expect read_back.notes == plain.revise(piece.score.notes, changes)
  performance = Performance { score: piece.score, changes: found.revision.changes }
  played = List.filled_by(piece.score.notes.size, i => performance.note(i))
  expect read_back.notes == played.filter_map(note => note)
}
