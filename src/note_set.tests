import random
import ./pieces

test "all_near visits just the other members within the radius" (seed: u64, radius: u16) {
  notes = pieces.generate(seed, bar_count: 80, notes_per_bar: 9).score.notes[..]
  var rng = random.new(seed), set = NoteSet(notes)
  odds = 1 + rng.below(30)
  for note in 0..notes.size {
    set.add(note)
    if rng.below(odds) > 0 { set.remove(note) }
  }

  for center, note in notes {
    var visited = List<Int>()
    expect set.all_near(notes, center, Int(radius) * 1000, other => {
      visited.push(other)
      true
    })

    expected = List.filled_by(notes.size, i => i).filter(i => {
      i != center and set.has(i) and (notes[i].onset - note.onset).abs() <= Int(radius) * 1000
    })

    expect visited.sorted() == expected
    expect set.all_near(notes, center, Int(radius) * 1000, _ => false) == expected.is_empty()
  }
}
