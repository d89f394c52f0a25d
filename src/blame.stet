// Finds the bells that are responsible for a bar's roughness.
//
// This is the sum that roughness.stet makes, kept apart for each pair of bells: the drop in what's
// pending between them, plus what the strikes of each add with the other. That last part is only
// worked out for the pairs that a ceiling on it leaves in the running.
import masks
import ./acoustics { Acoustics, noticeable }
import ./barlines { Batch, Bell, Series }
import ./packs { Pack }
import ./spectrum { Points }

pub data Culprit {
  // The index of the bell's latest strike, which may be in an earlier bar.
  note: Size,
  // Which of the bell's overtones is in the clash's roughest pair.
  overtone: Size,
}

// The two are the same bell if its own overtones beat.
pub data Clash { lower: Culprit, upper: Culprit, points: Points }

// Two bells, by their places among the batch's, in the bar that starts at a barline.
type Suspect { lower: u8, upper: u8, barline: u8, points: Points }

// Keeps the worst clashes in each bar of a batch, as the pairs of bells go by.
pub type Inquiry {
  acoustics: read Acoustics,
  batch: read Batch,
  bells: [Bell],
  count: Size,
  activities: List<Activity>,  // one for each bell
  // By barline: the worst so far, worst first, and what it takes to join them.
  worst: List<List<Suspect>>,
  to_beat: Series,
}

// By barline, the strength that a bell is struck with in the bar, and the level that none of its
// overtones passes there.
type Activity { struck: Series, peak: Series }

// Looks for up to `count` clashes in each bar.
pub fn Inquiry.new(acoustics: Acoustics, batch: Batch, bells: [Bell], count: Size) -> Inquiry {
  require count > 0

  var to_beat = [F64.infinity(); barlines.most + packs.size]
  for (_, barline) in batch.bars { to_beat[barline] = noticeable }
  activities = bells.map(bell => activity_of(bell, batch))
  Inquiry {
    acoustics,
    batch,
    bells,
    count,
    activities,
    worst: List.filled(batch.times.size, []),
    to_beat,
  }
}

fn activity_of(bell: Bell, batch: Batch) -> Activity {
  var activity = Activity { struck: barlines.silent, peak: barlines.silent }
  for (_, barline) in batch.bars {
    activity.struck[barline] = bell.strikes_after(barline).sum(strike => strike.strength)
    activity.peak[barline] = bell.highest_level(barline) + activity.struck[barline]
  }

  activity
}

// Weighs the next pair of bells, given what's `pending` between them. Pairs have to come in order,
// so that a tie goes to the lower.
pub simd fn Inquiry.consider(edit self, a: Size, b: Size, pending: Series) {
  (lower, upper) = (@bells[a], @bells[b])
  at_once = @acoustics.at_once(lower.pitch, upper.pitch) * if a == b { 0.5 } else { 1.0 }
  (first, second) = (@activities[a], @activities[b])
  for at in 0..@batch.times.size by 32 {
    in_the_running = masks.bitmask_x32(k => {
      met = first.struck[at + k] * second.peak[at + k] + second.struck[at + k] * first.peak[at + k]
      pending[at + k] - pending[at + k + 1] + at_once * met >= @to_beat[at + k]
    })

    var bits = u64(in_the_running)
    while bits != 0 {
      barline = at + masks.first_set_bit(bits)
      bits = masks.clear_first_set_bit(bits)
      var points = pending[barline] - pending[barline + 1] + @added(lower, upper, barline)
      if a != b { points += @added(upper, lower, barline) }
      if points >= @to_beat[barline] {
        @record(Suspect { lower: u8(a), upper: u8(b), barline: u8(barline), points })
      }
    }
  }
}

fn Inquiry.record(edit self, suspect: Suspect) {
  edit worst = @worst[suspect.barline]
  worst.insert(worst.count(other => other.points >= suspect.points), suspect)
  worst.truncate(@count)
  if worst.size == @count { @to_beat[suspect.barline] = worst[@count - 1].points }
}

// What the strikes of one bell add with another, in the bar that starts at `barline`.
inline fn Inquiry.added(self, ringing: Bell, struck: Bell, barline: Size) -> Points {
  if struck.strikes_after(barline).is_empty() { return 0.0 }
  span = @acoustics.span(ringing.pitch)
  var sum = packs.zeros
  for nth, weights in @acoustics.bell_row(struck.pitch)[span.start..span.end] {
    sum = packs.mul_add(weights, @met(ringing, nth, struck, barline), sum)
  }

  packs.total(sum)
}

// Over a bell's strikes in a bar, the sum of the strike's strength times the levels that it met in
// the `nth` group of `ringing`. Of two bells that are struck at once, the lower counts as first.
inline fn Inquiry.met(self, ringing: Bell, nth: Size, struck: Bell, barline: Size) -> Pack {
  rates = @acoustics.groups()[@acoustics.span(ringing.pitch).start + nth].rates
  own_strikes = ringing.strikes_after(barline)
  var levels = ringing.levels(nth, barline), time = @batch.times[barline]
  var met = packs.zeros, next: Size = 0
  for strike in struck.strikes_after(barline) {
    until = strike.onset + Int(ringing.pitch < struck.pitch)
    while own_strikes.get(next) is some(own) and own.onset < until {
      levels =
        packs.mul_add(levels, packs.fades(rates, own.onset - time), [own.strength; packs.size])
      (time, next) = (own.onset, next + 1)
    }

    // Meeting half of its own strike counts each pair within the bell exactly once.
    itself = if ringing.pitch == struck.pitch { strike.strength / 2.0 } else { 0.0 }
    now = packs.mul_add(levels, packs.fades(rates, strike.onset - time), [itself; packs.size])
    met = packs.scale_add(now, strike.strength, met)
  }

  met
}

// The clashes in each of the batch's bars, worst first.
pub fn Inquiry.clashes(self) -> List<List<Clash>> {
  // They're taken a pair of bells at a time, so that its weights are only worked out once.
  var places = List<(u8, Size)>()
  for barline, worst in @worst {
    for rank in 0..worst.size { places.push((u8(barline), rank)) }
  }

  places.sort_by_int(((barline, rank)) => {
    Int(@worst[barline][rank].lower) * @bells.size + @worst[barline][rank].upper
  })

  unknown = Culprit { note: 0, overtone: 0 }
  var found = @worst.map(worst => List.filled(worst.size, Clash {
    lower: unknown,
    upper: unknown,
    points: 0.0,
  }))

  var tiles = List<Tile>(), pair = (u8.max_value(), u8.max_value()), heard = List<Heard>()
  for (barline, rank) in places {
    suspect = @worst[barline][rank]
    (lower, upper) = (@bells[suspect.lower], @bells[suspect.upper])
    if pair != (suspect.lower, suspect.upper) {
      pair = (suspect.lower, suspect.upper)
      list_tiles(@acoustics, lower, upper, edit tiles)
    }

    (i, j) = @roughest_overtones(lower, upper, barline, tiles, edit heard)
    found[barline][rank] = Clash {
      lower: Culprit { note: lower.latest_before(barline + 1), overtone: i },
      upper: Culprit { note: upper.latest_before(barline + 1), overtone: j },
      points: suspect.points,
    }
  }

  @batch.bars.map(((_, barline)) => found[barline].take())
}

// The weights between the `lower`th group of one bell and the `upper`th of another.
type Tile { weights: [Pack; packs.size], lower: Size, upper: Size }

simd fn list_tiles(acoustics: Acoustics, lower: Bell, upper: Bell, edit tiles: List<Tile>) {
  tiles.clear()
  (first, second) = (acoustics.span(lower.pitch), acoustics.span(upper.pitch))
  for p in first.start..first.end {
    for q in max(p, second.start)..second.end {
      if acoustics.spectrum.ceiling(p, q) < acoustics.floor(lower.pitch) { continue }
      var weights = [packs.zeros; packs.size]
      for j in 0..packs.size {
        weights[j] = acoustics.groups()[p].weights_with(acoustics.groups()[q], j)
      }

      tiles.push(Tile { weights, lower: p - first.start, upper: q - second.start })
    }
  }
}

// What one group did in a bar, with the other bell of a pair.
type Heard { opening: Pack, closing: Pack, met: Pack }

// Returns positions within each bell's list of overtones. `heard` is scratch space.
simd fn Inquiry.roughest_overtones(
  self,
  lower: Bell,
  upper: Bell,
  barline: Size,
  tiles: [Tile],
  edit heard: List<Heard>,
) -> (Size, Size) {
  heard.clear()
  @listen(lower, upper, barline, edit heard)
  lower_count = heard.size
  @listen(upper, lower, barline, edit heard)

  var worst = 0.0, worst_tile: Size = 0
  for t, tile in tiles {
    (a, b) = (heard[tile.lower], heard[lower_count + tile.upper])
    var most = packs.zeros
    for j in 0..packs.size { most = packs.larger(most, points_of(tile, a, b, j)) }
    if packs.largest(most) > worst { (worst, worst_tile) = (packs.largest(most), t) }
  }

  tile = tiles[worst_tile]
  var at_worst: u64 = 0
  for j in 0..packs.size {
    points = points_of(tile, heard[tile.lower], heard[lower_count + tile.upper], j)
    for i in 0..packs.size {
      at_worst |= if points[i] == worst { u64(1) << (j * packs.size + i) } else { 0 }
    }
  }

  at = masks.first_set_bit(at_worst)
  i = @position(lower, tile.lower, at % packs.size)
  j = @position(upper, tile.upper, at / packs.size)
  if lower.pitch == upper.pitch { (min(i, j), max(i, j)) } else { (i, j) }
}

inline fn Inquiry.listen(self, bell: Bell, other: Bell, barline: Size, edit heard: List<Heard>) {
  span = @acoustics.span(bell.pitch)
  for nth in 0..span.end - span.start {
    (opening, closing) = (bell.levels(nth, barline), bell.levels(nth, barline + 1))
    heard.push(Heard { opening, closing, met: @met(bell, nth, other, barline) })
  }
}

// The roughness in a bar between each overtone of `a` and overtone `j` of `b`.
inline fn points_of(tile: Tile, a: Heard, b: Heard, j: Int) -> Pack {
  (opening, closing, met) = (b.opening[j], b.closing[j], b.met[j])
  packs.of(
    i => tile.weights[j][i] * (a.opening[i] * opening - a.closing[i] * closing + (a.met[i] + met))
  )
}

fn Inquiry.position(self, bell: Bell, nth: Size, lane: Int) -> Size {
  @acoustics.groups()[@acoustics.span(bell.pitch).start + nth].positions[lane]
}
