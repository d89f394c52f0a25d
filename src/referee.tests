import ./candidates { Kind }
import ./pieces
import ./plain

test "the referee's savings and overlaps are the plain sum's" (seed: u64) {
  piece = pieces.generate(seed, bar_count: 3, notes_per_bar: 5)
  (instrument, notes) = (piece.instrument, piece.score.notes[..])
  changes = pieces.changes_of(piece.advise(Kind.all, 4).suggestions)
  total = plain.total(instrument, notes)
  savings = changes.map(one => total - plain.total(instrument, plain.revise(notes, [one])))
  var referee = Referee(instrument, piece.acoustics.horizon)
  for i, (note, change) in changes {
    expect plain.agree(referee.saving(piece.score, note, change), savings[i], total)
    for j, (other, other_change) in changes[..i] {
      together = total - plain.total(instrument, plain.revise(notes, [changes[i], changes[j]]))
      overlap = referee.overlap((notes[note], change), (notes[other], other_change))
      expect plain.agree(overlap, savings[i] + savings[j] - together, total)
    }
  }
}
