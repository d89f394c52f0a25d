// Goes through a segment of the score, strike by strike. A segment is a run of bars that one core
// takes at a time.
//
// Only the groups of overtones that are live in a bar are kept up. Which those are depends only on
// the music around the bar, so bars that sound alike get the same sums wherever they come.
import ./acoustics { Acoustics, memory_of }
import ./performance { Performance }
import ./pitch { Pitch }
import ./ringing { Chord, Ringing, chord_size }
import ./score { Bar, Note, Score, Span }
import ./spectrum { Points }

// Segments are swept side by side. Each has to look some way past its ends, so they're kept long.
const segments_wanted = 8
const fewest_bars = 64
const most_bars = 512

pub fn segments(score: Score) -> List<Span> {
  count = score.bars.size
  length = count.ceil_div(segments_wanted).clamp(fewest_bars, most_bars)
  List.filled_by(count.ceil_div(length), i => Span {
    start: i * length,
    end: min((i + 1) * length, count),
  })
}

// The roughness that a bar's strikes bring, whenever it's heard.
pub data Added {
  points: Points = 0.0,
  // No more than this much of it is still pending as the bar ends.
  left_over: Points = 0.0,
}

// Adds a strike's roughness, which halves at least `x` times before the bar ends.
inline fn Added.include(edit self, points: Points, x: F64) {
  @points += points

  // These are the first terms of 2^x, so they come to less than it.
  @left_over += points / x.mul_add(0.055, 0.24).mul_add(x, 0.693).mul_add(x, 1.0)
}

// Returns what each bar's strikes bring. Just before each strike, `listen` gets the
// note's index, its clash at mezzo-forte, and a way to ask for another bell's.
pub inline fn forward(
  acoustics: Acoustics,
  performance: Performance,
  segment: Span,
  edit ringing: Ringing,
  listen: fn(Size, Points, fn(Pitch) -> Points),
) -> List<Added> {
  score = performance.score
  first = score.bar_at(score.bars[segment.start].start - acoustics.memory)
  var liveness = Liveness(acoustics, score, segment)
  var added = List.filled(segment.end - segment.start, Added {})
  for bar in first..segment.end {
    notes = score.notes_in(bar)
    if notes.start == notes.end { continue }
    for i in notes.start..notes.end {
      if performance.note(i) is some(note) { liveness.last_used[note.pitch] = note.onset }
    }

    live = liveness.list(acoustics, score.bars[bar])
    ringing.enter(live)
    var next = notes.start
    while next < notes.end {
      onset = score.notes[next].onset
      var chord = Chord {}, indexes = [Size(0); chord_size]
      while next < notes.end and score.notes[next].onset == onset and chord.size < chord_size {
        if performance.note(next) is some(note) {
          indexes[chord.size] = next
          chord.add(note)
        }

        next += 1
      }

      if chord.size == 0 { continue }
      if bar < segment.start {
        _ = ringing.go_on(acoustics, live, onset, Chord {})
      } else {
        clashes = ringing.go_on(acoustics, live, onset, chord)
        for nth in 0..chord.size {
          (bell, scale) = (chord.bells[nth], chord.strengths[nth])
          clash = clashes[nth] + chord.clash_with(acoustics, nth, bell)
          halvings = acoustics.least_rate(bell) * F64(score.bars[bar].end - onset)
          added[bar - segment.start].include(acoustics.cost(bell, scale, clash), halvings)
          listen(indexes[nth], clash, other => {
            ringing.clash_with(live, acoustics.bell_row(other))
              + chord.clash_with(acoustics, nth, other)
          })
        }
      }

      ringing.strike(acoustics, chord)
    }
  }

  added
}

// Goes from the last note to the first. For each, `listen` gets its index, and a way to ask what a
// mezzo-forte strike of a bell would make with all the later notes. It may ask about the bells that
// `wanted` names for that note.
//
// Here an overtone's number is what it would make with the later strikes if it were at level 1 now,
// which fades with distance from them just as its level would.
pub inline fn backward(
  acoustics: Acoustics,
  score: Score,
  segment: Span,
  edit ahead: Ringing,
  wanted: fn(Note, fn(Pitch)),
  listen: fn(Size, fn(Pitch) -> Points),
) {
  last = score.bar_at(score.bars[segment.end - 1].end + acoustics.memory)
  var liveness = Liveness(acoustics, score, segment), lists = List<u32>(), bounds: List<Size> = [0]
  for bar in segment.start..=last {
    notes = score.notes_in(bar)
    for note in score.notes[notes.start..notes.end] {
      wanted(note, bell => { liveness.last_used[bell] = note.onset })
    }

    if notes.start < notes.end { lists.extend(liveness.list(acoustics, score.bars[bar])) }
    bounds.push(lists.size)
  }

  // The strikes that have been passed, and are yet to be added.
  var chord = Chord {}, time = -1
  for bar in reverse segment.start..=last {
    notes = score.notes_in(bar)
    if notes.start == notes.end { continue }
    live = lists[bounds[bar - segment.start]..bounds[bar - segment.start + 1]]
    ahead.enter(live)
    for i in reverse notes.start..notes.end {
      note = score.notes[i]
      if note.onset != time or chord.size == chord_size {
        ahead.go_back(acoustics, live, note.onset, chord)
        (chord, time) = (Chord {}, note.onset)
      }

      if bar < segment.end {
        listen(
          i,
          bell => ahead.total(acoustics.span(bell)) + chord.clash_with(acoustics, chord.size, bell),
        )
      }

      chord.add(note)
    }
  }

  ahead.silence()
}

// Tells which groups are live, for one bar after another.
type Liveness {
  // The segment's times.
  start: Int,
  end: Int,
  // By pitch, when the bell was last struck or asked about, up to the end of the bar.
  last_used: [Int; pitch.count],
  live: List<u32>,
}

fn Liveness.new(acoustics: Acoustics, score: Score, segment: Span) -> Liveness {
  Liveness {
    start: score.bars[segment.start].start,
    end: score.bars[segment.end - 1].end,
    last_used: [-acoustics.memory - 1; pitch.count],
    live: List.filled(acoustics.lives.size, 0),
  }
}

// A bar outside the segment gets only the groups whose memory reaches that far.
fn Liveness.list(edit self, acoustics: Acoustics, bar: Bar) -> edit [u32] {
  distance = max(@start - bar.end, bar.start - @end)
  var count: Size = 0
  for bell in acoustics.spectrum.bells {
    (span, age) = (acoustics.span(bell), bar.start - @last_used[bell])
    if age > acoustics.lives[span.start] { continue }
    for p, life in acoustics.lives[span.start..span.end] {
      @live[count] = u32(span.start + p)
      count += Int((age <= life) & (distance <= memory_of(life)))
    }
  }

  @live[..count]
}
