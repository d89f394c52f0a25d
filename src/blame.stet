// Finds the bells that are responsible for a bar's roughness.
//
// This is the sum that roughness.stet makes, kept apart for each pair of overtones.
import math
import parallel
import ./acoustics { Acoustics, noticeable, strength }
import ./kernels
import ./packs
import ./pitch { Pitch }
import ./ringing { Ringing }
import ./score { Bar, Note, Score, Span }
import ./spectrum { Points }

pub data Culprit {
  // The bell's latest strike, which may be in an earlier bar.
  note: Note,
  // Which of the bell's overtones is in the clash's roughest pair.
  overtone: Size,
}

// The two are the same bell if its own overtones beat.
pub data Clash { lower: Culprit, upper: Culprit, points: Points }

// Returns up to `count` clashes, worst first, for each index in `bars`.
pub fn find(
  acoustics: Acoustics,
  score: Score,
  bars: [Size],
  count: Size,
) -> Map<Size, List<Clash>> {
  var found = Map<Size, List<Clash>>(), ringing = Ringing(acoustics)
  var latest = Map<Pitch, Note>(), played_until = 0
  for index in bars.sorted() {
    bar = score.bars[index]
    for note in score.notes_between(played_until, bar.start) {
      ringing.move_to(acoustics, note.onset)
      ringing.strike(acoustics, note)
    }

    for note in score.notes_between(played_until, bar.end) { latest[note.pitch] = note }
    found[index] =
      listen(edit ringing, acoustics, score, bar).worst_clashes(acoustics, latest, count)
    played_until = bar.end
  }

  found
}

// What's needed to work out any pair's roughness in one bar.
type Heard {
  opening: List<F64>,  // the levels as the bar begins
  closing: List<F64>,
  // By pitch: over the bell's strikes, the sum of the strike's strength times the levels that it
  // met.
  met: List<List<F64>>,
}

fn listen(edit ringing: Ringing, acoustics: Acoustics, score: Score, bar: Bar) -> Heard {
  ringing.move_to(acoustics, bar.start)
  opening = ringing.flat_levels()
  var met = List.filled(pitch.count, List.filled(acoustics.width(), 0.0))
  for note in score.notes_between(bar.start, bar.end) {
    // Taking the mean of before and after counts a pair within the struck bell exactly once.
    half = strength(note.dynamic) / 2.0
    ringing.move_to(acoustics, note.onset)
    kernels.add_scaled(edit met[note.pitch], ringing.flat_levels(), half)
    ringing.strike(acoustics, note)
    kernels.add_scaled(edit met[note.pitch], ringing.flat_levels(), half)
  }

  ringing.move_to(acoustics, bar.end)
  Heard { opening, closing: ringing.flat_levels(), met }
}

fn Heard.worst_clashes(
  self,
  acoustics: Acoustics,
  latest: Map<Pitch, Note>,
  count: Size,
) -> List<Clash> {
  notes = latest.values().sorted_by(note => note.pitch)
  rows = parallel.map(notes, note => @shares_with(acoustics, note.pitch))
  var pairs = List<(Int, Int, Points)>()
  for a, lower in notes {
    for b in a..notes.size {
      (lower_span, upper_span) =
        (flat_span(acoustics, lower.pitch), flat_span(acoustics, notes[b].pitch))
      both = math.sum(rows[a][upper_span.start..upper_span.end])
        + math.sum(rows[b][lower_span.start..lower_span.end])
      points = if a == b { both / 2.0 } else { both }
      if points >= noticeable { pairs.push((a, b, points)) }
    }
  }

  pairs.sort_by(pair => -pair.2)
  pairs.first_items(count).map(((a, b, points)) => {
    (i, j) = @roughest_overtones(acoustics, notes[a].pitch, notes[b].pitch)
    Clash {
      lower: Culprit { note: notes[a], overtone: i },
      upper: Culprit { note: notes[b], overtone: j },
      points,
    }
  })
}

// A pair's roughness is split into two shares, one for each of its bells. Each has what that bell's
// strikes added, and half of the drop in what's pending. This gives `bell`'s share with each
// overtone.
fn Heard.shares_with(self, acoustics: Acoustics, bell: Pitch) -> List<Points> {
  var shares = List.filled(acoustics.width(), 0.0)
  span = flat_span(acoustics, bell)
  for i in span.start..span.end {
    add_shares(edit shares, acoustics.overtone_row(i), @opening, @closing, @met[bell], i)
  }

  shares
}

simd fn add_shares(
  edit shares: [Points],
  weights: [Points],
  opening: [F64],
  closing: [F64],
  met: [F64],
  i: Size,
) {
  require weights.size == shares.size, met.size == shares.size
  require opening.size == shares.size, closing.size == shares.size, i < shares.size

  for j in 0..shares.size {
    shares[j] += weights[j] * ((opening[i] * opening[j] - closing[i] * closing[j]) * 0.5 + met[j])
  }
}

// Where a bell's overtones are, counted singly.
fn flat_span(acoustics: Acoustics, bell: Pitch) -> Span {
  span = acoustics.span(bell)
  Span { start: span.start * packs.size, end: span.end * packs.size }
}

fn position(acoustics: Acoustics, overtone: Int) -> Size {
  acoustics.groups()[overtone / packs.size].positions[overtone % packs.size]
}

// Returns positions within each bell's list of overtones.
fn Heard.roughest_overtones(
  self,
  acoustics: Acoustics,
  lower: Pitch,
  upper: Pitch,
) -> (Size, Size) {
  (lower_span, upper_span) = (flat_span(acoustics, lower), flat_span(acoustics, upper))
  var worst = 0.0, found: (Size, Size) = (0, 0)
  for i in lower_span.start..lower_span.end {
    for j in upper_span.start..upper_span.end {
      drop = @opening[i] * @opening[j] - @closing[i] * @closing[j]
      points = acoustics.overtone_row(i)[j] * (drop + (@met[lower][j] + @met[upper][i]))
      if points > worst {
        (worst, found) = (points, (position(acoustics, i), position(acoustics, j)))
      }
    }
  }

  found
}
