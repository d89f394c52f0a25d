// What a change would take off the roughness in a focus. For the whole piece, that's from the first
// bar until the last bell is silent.
//
// The total is a sum over pairs of strikes. So a change affects only the pairs that its note is in,
// and a set of changes saves the sum of their savings, less the overlap of each two of them.
import ./acoustics { Acoustics, strength }
import ./focus { Focus }
import ./overlaps { Swap }
import ./performance
import ./pitch { Pitch, octave }
import ./ringing { Ringing }
import ./score { Note, Score, Span }
import ./spectrum { Points }
import ./sweep { Added }
import ./voicing { Change }

// What a mezzo-forte strike in a note's place would make with the later notes: an octave down, on
// the note's own bell, and an octave up.
type Exposure = [Points; 3]

// Goes through a segment in order, and returns what each bar's strikes add to the roughness.
//
// `visit` gets each note's index. For an accompanying note in the focus, it can ask what a change
// would save if it were the only one. That's negative if it makes things worse. It also says the
// least saving that's of interest, and below that the answer may be too high.
pub inline fn each_note(
  acoustics: Acoustics,
  score: Score,
  focus: Focus,
  segment: Span,
  visit: fn(Size, fn(Change, Points) -> Points),
) -> List<Added> {
  notes = score.notes_of(segment)
  var exposures: List<Exposure> = List.filled(notes.end - notes.start, [0.0; 3])
  var ringing = Ringing(acoustics)
  sweep.backward(acoustics, score, segment, edit ringing, name_bells, (i, clash) => {
    note = score.notes[i]
    name_bells(note, bell => { exposures[i - notes.start][side(note, bell)] = clash(bell) })
  })

  as_written = performance.as_written(score)
  sweep.forward(acoustics, as_written, segment, edit ringing, (i, earlier, clash) => {
    (note, later) = (score.notes[i], exposures[i - notes.start])
    written = earlier + later[side(note, note.pitch)]
    cost = acoustics.cost(note.pitch, strength(note.dynamic), written)
    visit(i, (change, least) => {
      before = cost - focus.saving_beyond(acoustics, Swap(note, change))
      match change {
        :omit => before
        :soften(dynamic) => before - acoustics.cost(note.pitch, strength(dynamic), written)
        :shift(bell) => {
          at_most = before - acoustics.cost(bell, strength(note.dynamic), later[side(note, bell)])
          if at_most < least {
            at_most
          } else {
            before
              - acoustics.cost(bell, strength(note.dynamic), clash(bell) + later[side(note, bell)])
          }
        }
      }
    })
  })
}

// Names the keys that a note's exposure is about.
inline fn name_bells(note: Note, name: fn(Pitch)) {
  if note.is_melody { return }
  for step in [-octave, 0, octave] {
    if Pitch.of(Int(note.pitch) + step) is some(bell) { name(bell) }
  }
}

inline fn side(note: Note, bell: Pitch) -> Int { (Int(bell) - note.pitch) / octave + 1 }
