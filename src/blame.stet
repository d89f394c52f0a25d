// Finds the bells that are responsible for a bar's roughness.
//
// This is the sum that roughness.stet makes, kept apart for each pair of bells: the drop in what's
// pending between them, plus what the strikes of each add with the other. That last part is only
// worked out for the pairs that a ceiling on it leaves in the running.
import masks
import ./acoustics { Acoustics, noticeable }
import ./barlines { Batch, Bell, Series }
import ./packs { Pack }
import ./spectrum { Points }

pub data Culprit {
  // The index of the bell's latest strike, which may be in an earlier bar.
  note: Size,
  // Which of the bell's overtones is in the clash's roughest pair.
  overtone: Size,
}

// The two are the same bell if its own overtones beat.
pub data Clash { lower: Culprit, upper: Culprit, points: Points }

// Two bells, by their places among the batch's, in the bar that starts at a barline.
type Suspect { lower: u8, upper: u8, barline: u8, points: Points }

fn Suspect.pair(self) -> Int { Int(@lower) * 256 + @upper }

// Keeps the worst clashes in each bar of a batch, as the pairs of bells go by.
pub type Inquiry {
  acoustics: read Acoustics,
  batch: read Batch,
  bells: [Bell],
  count: Size,
  activities: List<Activity>,  // one for each bell
  // By barline: the worst so far, worst first, and what it takes to join them.
  worst: List<List<Suspect>>,
  to_beat: Series,
}

// By barline, the strength that a bell is struck with in the bar, and the level that none of its
// overtones passes there.
type Activity { struck: Series, peak: Series }

// Looks for up to `count` clashes in each bar.
pub fn Inquiry.new(acoustics: Acoustics, batch: Batch, bells: [Bell], count: Size) -> Inquiry {
  require count > 0

  var to_beat = [F64.infinity(); barlines.most + packs.size]
  for (_, barline) in batch.bars { to_beat[barline] = noticeable }
  activities = bells.map(bell => activity_of(bell, batch))
  Inquiry {
    acoustics,
    batch,
    bells,
    count,
    activities,
    worst: List.filled(batch.times.size, []),
    to_beat,
  }
}

fn activity_of(bell: Bell, batch: Batch) -> Activity {
  var activity = Activity { struck: barlines.silent, peak: barlines.silent }
  for (_, barline) in batch.bars {
    activity.struck[barline] = bell.strikes_after(barline).sum(strike => strike.strength)
    activity.peak[barline] = bell.highest_level(barline) + activity.struck[barline]
  }

  activity
}

// Weighs the next pair of bells, given what's `pending` between them. Pairs have to come in order,
// so that the lower of two equal clashes comes first.
pub simd fn Inquiry.consider(edit self, a: Size, b: Size, pending: Series) {
  (lower, upper) = (@bells[a], @bells[b])
  at_once = @acoustics.at_once(lower.pitch, upper.pitch) * if a == b { 0.5 } else { 1.0 }
  (first, second) = (@activities[a], @activities[b])
  for at in 0..@batch.times.size by 32 {
    in_the_running = masks.bitmask_x32(k => {
      met = first.struck[at + k] * second.peak[at + k] + second.struck[at + k] * first.peak[at + k]
      pending[at + k] - pending[at + k + 1] + at_once * met >= @to_beat[at + k]
    })

    var bits = u64(in_the_running)
    while bits != 0 {
      barline = at + masks.first_set_bit(bits)
      bits = masks.clear_first_set_bit(bits)
      var points = pending[barline] - pending[barline + 1] + @added(lower, upper, barline)
      if a != b { points += @added(upper, lower, barline) }
      if points >= @to_beat[barline] {
        @record(Suspect { lower: u8(a), upper: u8(b), barline: u8(barline), points })
      }
    }
  }
}

fn Inquiry.record(edit self, suspect: Suspect) {
  edit worst = @worst[suspect.barline]
  worst.insert(worst.count(other => other.points >= suspect.points), suspect)
  worst.truncate(@count)
  if worst.size == @count { @to_beat[suspect.barline] = worst[@count - 1].points }
}

// What the strikes of one bell add with another, in the bar that starts at `barline`.
inline fn Inquiry.added(self, ringing: Bell, struck: Bell, barline: Size) -> Points {
  if struck.strikes_after(barline).is_empty() { return 0.0 }
  span = @acoustics.span(ringing.pitch)
  var sum = packs.zeros
  for nth, weights in @acoustics.bell_row(struck.pitch)[span.start..span.end] {
    sum = packs.mul_add(weights, @met(ringing, nth, struck, barline), sum)
  }

  packs.total(sum)
}

// Over a bell's strikes in a bar, the sum of the strike's strength times the levels that it met in
// the `nth` group of `ringing`. Of two bells that are struck at once, the lower counts as first.
inline fn Inquiry.met(self, ringing: Bell, nth: Size, struck: Bell, barline: Size) -> Pack {
  rates = @acoustics.groups()[@acoustics.span(ringing.pitch).start + nth].rates
  own_strikes = ringing.strikes_after(barline)
  var levels = ringing.levels(nth, barline), time = @batch.times[barline]
  var met = packs.zeros, next: Size = 0
  for strike in struck.strikes_after(barline) {
    until = strike.onset + Int(ringing.pitch < struck.pitch)
    while own_strikes.get(next) is some(own) and own.onset < until {
      levels =
        packs.mul_add(levels, packs.fades(rates, own.onset - time), [own.strength; packs.size])
      (time, next) = (own.onset, next + 1)
    }

    // Meeting half of its own strike counts each pair within the bell exactly once.
    itself = if ringing.pitch == struck.pitch { strike.strength / 2.0 } else { 0.0 }
    now = packs.mul_add(levels, packs.fades(rates, strike.onset - time), [itself; packs.size])
    met = packs.scale_add(now, strike.strength, met)
  }

  met
}

// The clashes in each of the batch's bars, worst first.
pub fn Inquiry.clashes(self) -> List<List<Clash>> {
  // They're taken a pair of bells at a time, so that its weights are only worked out once.
  var ranked = List<(Suspect, Size)>()
  for worst in @worst {
    for rank, suspect in worst { ranked.push((suspect, rank)) }
  }

  ranked.sort_by_int(((suspect, _)) => suspect.pair())

  unknown = Culprit { note: 0, overtone: 0 }
  var found = @worst.map(worst => List.filled(worst.size, Clash {
    lower: unknown,
    upper: unknown,
    points: 0.0,
  }))

  for run in ranked.chunks_by(((suspect, _)) => suspect.pair()) {
    (lower, upper) = (@bells[run[0].0.lower], @bells[run[0].0.upper])
    overtones = @roughest_overtones(lower, upper, run.map(((suspect, _)) => suspect.barline))
    for nth, (suspect, rank) in run {
      (barline, (i, j)) = (suspect.barline, overtones[nth])
      found[barline][rank] = Clash {
        lower: Culprit { note: lower.latest_before(barline + 1), overtone: i },
        upper: Culprit { note: upper.latest_before(barline + 1), overtone: j },
        points: suspect.points,
      }
    }
  }

  @batch.bars.map(((_, barline)) => found[barline].take())
}

// A bar's roughness for each pair of overtones, from the `lower`th group of one bell and the
// `upper`th of another.
type Tile {
  points: [Pack; packs.size] = [packs.zeros; packs.size],
  lower: Size = 0,
  upper: Size = 0,
}

// What one group did in a bar, with the other bell of a pair.
type Heard { opening: Pack, closing: Pack, met: Pack }

// For the bar at each of `starts`, returns positions within each bell's list of overtones.
simd fn Inquiry.roughest_overtones(
  self,
  lower: Bell,
  upper: Bell,
  starts: [u8],
) -> List<(Size, Size)> {
  (first, second) = (@acoustics.span(lower.pitch), @acoustics.span(upper.pitch))
  (below, above) = (@listen(lower, upper, starts), @listen(upper, lower, starts))

  // By bar, the roughest pair's points so far, and the tile that it's in.
  var worst = List.filled(starts.size, (0.0, Tile {}))
  for p in first.start..first.end {
    for q in max(p, second.start)..second.end {
      if @acoustics.spectrum.ceiling(p, q) < @acoustics.floor(lower.pitch) { continue }
      var weights = [packs.zeros; packs.size]
      for j in 0..packs.size {
        weights[j] = @acoustics.groups()[p].weights_with(@acoustics.groups()[q], j)
      }

      var tile = Tile { lower: p - first.start, upper: q - second.start }
      for bar, edit so_far in worst {
        (a, b) = (below[tile.lower * starts.size + bar], above[tile.upper * starts.size + bar])
        var most = packs.zeros
        for j in 0..packs.size {
          tile.points[j] = points_of(weights[j], a, b, j)
          most = packs.larger(most, tile.points[j])
        }

        if packs.largest(most) > so_far.0 { so_far = (packs.largest(most), tile) }
      }
    }
  }

  worst.map(((points, tile)) => {
    at = masks.first_set_bit(
      masks.bitmask_x64(k => tile.points[k / packs.size][k % packs.size] == points)
    )
    i = @position(lower, tile.lower, at % packs.size)
    j = @position(upper, tile.upper, at / packs.size)
    if lower.pitch == upper.pitch { (min(i, j), max(i, j)) } else { (i, j) }
  })
}

// By group, and then by bar.
inline fn Inquiry.listen(self, bell: Bell, other: Bell, starts: [u8]) -> List<Heard> {
  span = @acoustics.span(bell.pitch)
  var heard = List<Heard>()
  heard.reserve_exact((span.end - span.start) * starts.size)
  for nth in 0..span.end - span.start {
    for barline in starts {
      (opening, closing) = (bell.levels(nth, barline), bell.levels(nth, barline + 1))
      heard.push(Heard { opening, closing, met: @met(bell, nth, other, barline) })
    }
  }

  heard
}

// The roughness in a bar between each overtone of `a` and overtone `j` of `b`.
inline fn points_of(weights: Pack, a: Heard, b: Heard, j: Int) -> Pack {
  (opening, closing, met) = (b.opening[j], b.closing[j], b.met[j])
  packs.of(i => weights[i] * (a.opening[i] * opening - a.closing[i] * closing + (a.met[i] + met)))
}

fn Inquiry.position(self, bell: Bell, nth: Size, lane: Int) -> Size {
  @acoustics.groups()[@acoustics.span(bell.pitch).start + nth].positions[lane]
}
