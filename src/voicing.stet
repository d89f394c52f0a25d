// The rules for what may be changed. The search only proposes: a change has to get into a Revision,
// whose claims then hold whatever the search did.
import ./instrument { Instrument }
import ./pitch { Pitch, octave }
import ./score { Dynamic, Limb, Note, Score, have_own_lines, is_in_time_order, second }

pub type Change = soften(Dynamic) | shift(Pitch) | omit

// The note that's played in place of `note`, if any is.
pub fn apply(note: Note, change: Change?) -> Note? {
  match change {
    none => note
    some(:soften(dynamic)) => Note { ..note, dynamic }
    some(:shift(pitch)) => Note { ..note, pitch }
    some(:omit) => none
  }
}

// An omitted note keeps its place, since the player may decide to play it after all.
fn pitch_after(note: Note, change: Change?) -> Pitch {
  if change is some(:shift(pitch)) { pitch } else { note.pitch }
}

// A score's notes as they were written, each with at most one change.
pub type Revision {
  pub readonly bells: Set<Pitch>,
  pub readonly notes: [Note],
  pub readonly changes: List<Change?>,
}
  claim @changes.size == @notes.size and is_in_time_order(@notes) and have_own_lines(@notes)
  claim every i in 0..@notes.size {
    if @changes[i] is some(change) { is_allowed(@bells, @notes, @changes, i, change) }
  }

pub spec fn is_allowed(
  bells: Set<Pitch>,
  notes: [Note],
  changes: [Change?],
  i: Int,
  change: Change,
) -> Bool {
  if notes[i].is_melody or not is_small(notes[i], change) { return false }
  if change is :omit { return true }

  key = pitch_after(notes[i], change)
  bells.has(key)
    and notes[i].limb.lowest <= key <= notes[i].limb.highest
    and every j in 0..notes.size {
      j == i or fits_either_way(notes[i], key, notes[j], changes[j])
    }
}

// Whether `note` can be played on `key`, whether or not `other` gets its change.
spec fn fits_either_way(note: Note, key: Int, other: Note, change: Change?) -> Bool {
  can_play_both(note, key, other, other.pitch)
    and can_play_both(note, key, other, pitch_after(other, change))
}

// A key can't be struck twice at once. Between two of its notes, a limb covers no more than its
// stretch, plus as far as it can travel in the time between them.
pub spec fn can_play_both(a: Note, a_key: Int, b: Note, b_key: Int) -> Bool {
  (distance, gap) = ((a_key - b_key).abs(), (a.onset - b.onset).abs())
  (distance > 0 or gap > 0)
    and (a.limb != b.limb or (distance - a.limb.stretch) * 1_000_000 <= a.limb.travel * gap)
}

// One step softer, or one octave away.
fn is_small(note: Note, change: Change) -> Bool {
  match change {
    :soften(dynamic) => note.dynamic.softer == dynamic
    :shift(pitch) => (Int(pitch) - note.pitch).abs() == octave
    :omit => true
  }
}

pub fn Revision.new(instrument: Instrument, score: Score) -> Revision {
  claim result.notes == score.notes and result.changes.all(change => change is none)
  claim every key: Pitch { result.bells.has(key) == instrument.bells.has(key) }

  Revision {
    bells: Set.of(instrument.bells.keys()),
    notes: score.notes,
    changes: List.filled(score.notes.size, none),
  }
}

pub fn Revision.allows(self, i: Size, change: Change) -> Bool {
  require i < @notes.size
  claim result == (@changes[i] is none and is_allowed(@bells, @notes, @changes, i, change))

  note = @notes[i]
  if @changes[i] is not none or note.is_melody or not is_small(note, change) { return false }
  if change is :omit { return true }

  key = pitch_after(note, change)
  if not @bells.has(key) or not note.limb.lowest <= key <= note.limb.highest { return false }

  // Notes further off than this are in reach wherever they are.
  window = crossing_time(note.limb, key)
  for j in reverse 0..i {
    if note.onset - @notes[j].onset > window { break }
    if not fits(note, key, @notes[j], @changes[j]) { return false }
  }

  for j in i + 1..@notes.size {
    if @notes[j].onset - note.onset > window { break }
    if not fits(note, key, @notes[j], @changes[j]) { return false }
  }

  true
}

// How long a limb takes to get from `key` to the further end of the widest keyboard there could be.
fn crossing_time(limb: Limb, key: Pitch) -> Int {
  max(Int(key) - pitch.lowest, pitch.count - Int(key)) * second / Int(limb.travel)
}

fn fits(note: Note, key: Pitch, other: Note, change: Change?) -> Bool {
  claim result == fits_either_way(note, key, other, change)

  gap = (note.onset - other.onset).abs()
  (written, changed) =
    ((Int(key) - other.pitch).abs(), (Int(key) - pitch_after(other, change)).abs())
  is_in_reach = (max(written, changed) - note.limb.stretch) * second <= note.limb.travel * gap

  // Nearly every note fits, for one reason or another, so this is worked out without branches.
  ((gap > 0) | (min(written, changed) > 0)) & (is_in_reach | are_different(note.limb, other.limb))
}

inline fn are_different(a: Limb, b: Limb) -> Bool {
  (a.id != b.id)
    | (a.lowest != b.lowest)
    | (a.highest != b.highest)
    | (a.stretch != b.stretch)
    | (a.travel != b.travel)
}

pub fn Revision.add(edit self, i: Size, change: Change) {
  require i < @notes.size
  proved require @changes[i] is none and is_allowed(@bells, @notes, @changes, i, change)
  claim @notes == old @notes and identical(@bells, old @bells) and @changes[i] == change
  claim every j in 0..@notes.size { j == i or @changes[j] == (old @changes)[j] }

  @changes[i] = change
}

// What's played for note `i`, if the player takes its change or leaves it.
pub inline fn Revision.played(self, i: Size, is_taken: Bool = true) -> Note? {
  require i < @notes.size
  claim if @notes[i].is_melody or not is_taken { result == @notes[i] }
  claim if result is some(note) {
    note.onset == @notes[i].onset and note.limb == @notes[i].limb
  }

  claim if result is some(note) and note != @notes[i] {
    @bells.has(note.pitch) and note.limb.lowest <= note.pitch <= note.limb.highest
  }

  // A note is still the same note, an octave away at most, and at most one step softer.
  claim if result is some(note) {
    (Int(note.pitch) - @notes[i].pitch) is -12 | 0 | 12
      and (Int(@notes[i].dynamic) - Int(note.dynamic)) is 0 | 1
  }

  // A change that's taken does what it says and no more, and any other note is left alone.
  claim if is_taken { is_outcome(@notes[i], @changes[i], result) }
  claim (result == @notes[i]) == (not is_taken or @changes[i] is none)

  if is_taken { apply(@notes[i], @changes[i]) } else { @notes[i] }
}

spec fn is_outcome(written: Note, change: Change?, played: Note?) -> Bool {
  note = played else return change is some(:omit)
  Note { ..note, pitch: written.pitch, dynamic: written.dynamic } == written and match change {
    none => note == written
    some(:soften(dynamic)) => note.dynamic == dynamic and note.pitch == written.pitch
    some(:shift(key)) => note.pitch == key and note.dynamic == written.dynamic
    some(:omit) => false
  }
}

// No choice among the changes leaves the player with two notes that they can't play, unless both
// are just as they wrote them.
pub proof fn any_selection_is_playable(revision: Revision, i: Size, j: Size, takes_j: Bool) {
  require i < revision.notes.size, j < revision.notes.size, i != j
  claim if revision.played(i) is some(a) and a != revision.notes[i] {
    if revision.played(j, takes_j) is some(b) { can_play_both(a, a.pitch, b, b.pitch) }
  }
}
