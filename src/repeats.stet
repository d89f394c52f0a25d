// Plays out a piece's repeats.
import ./lines { Mistake }
import ./musicxml { Barline, Measure, Pass }

pub data Route {
  order: List<Size> = [],  // the index of each bar's measure
  // For each measure that doesn't carry on the marks of the one written before it, the earlier
  // barline whose marks it starts from. A barline has the index of the measure on its right.
  marks_from: Map<Size, Size> = Map(),
}

// The measures since the last repeat was played out.
type Section {
  start: Size,
  marks_from: Size = 0,  // the barline at which the last pass before it ended
  has_forward: Bool = false,
  // For each measure so far, the numbers of the ending that it's in, if any.
  endings: List<List<Pass>> = [],
  numbers: List<Pass> = [],  // of all of its endings
  ending_count: Int = 0,
  has_backward: Bool = false,  // after one of its endings
}

pub fn play_out(measures: [Measure]) -> Route {
  // Whatever the signs, no measure goes unplayed.
  claim if succeeds {
    every i in 0..measures.size { result.order.has(i) }
  }

  var route = Route {}, section = Section { start: 0 }, ending = List<Pass>()
  for at in 0..measures.size + 1 {
    invariant section.start + section.endings.size == min(at, measures.size)
    invariant every i in 0..section.start { route.order.has(i) }
    invariant every pass in ending { section.numbers.has(pass) }
    invariant every numbers in section.endings {
      every pass in numbers { section.numbers.has(pass) }
    }

    invariant at <= measures.size or section.numbers.is_empty()

    (barline, is_last) = (barline_before(measures, at), at == measures.size)
    if barline.stops_ending and ending.is_empty() {
      fail fault(measures, at - 1, "an ending stops, but none is open")
    }

    if barline.stops_ending or barline.backward is not none or is_last { ending = [] }
    if barline.has_forward and not ending.is_empty() { fail fault(measures, at, nested) }

    if section.numbers.is_empty() {
      if barline.backward is some(times) { section.play(times, edit route) }
    } else {
      section.has_backward = section.has_backward or barline.backward is not none
      if ending.is_empty() and (barline.ending.is_empty() or barline.has_forward) {
        if section.has_ending_at(measures, at) { fail fault(measures, at, nested) }
        section.play(section.count_passes(measures), edit route)
      }
    }

    if barline.has_forward {
      if section.has_forward { fail fault(measures, at, nested) }
      section.play(1, edit route)
      section.has_forward = true
    }

    if not barline.ending.is_empty() {
      if is_last {
        fail fault(measures, at, "an ending starts after the last measure")
      }

      ending = barline.ending
      section.numbers.extend(ending)
      section.ending_count += 1
    }

    if not is_last { section.endings.push(ending) }
  }

  section.play(1, edit route)
  route
}

const nested = "a repeat starts inside another"

// Names the measure at `index`, or the nearest one.
fn fault(measures: [Measure], index: Int, message: Str) -> Mistake {
  measure = measures[index.clamp(0, measures.size - 1)]
  measure.mistake(measure.line, message)
}

// A barline's signs may be written in the measure on either side of it.
fn barline_before(measures: [Measure], at: Size) -> Barline {
  (a, b) = (measures.get(at - 1)?.right else Barline {}, measures.get(at)?.left else Barline {})
  Barline {
    stops_ending: a.stops_ending or b.stops_ending,
    backward: a.backward else b.backward,
    has_forward: a.has_forward or b.has_forward,
    ending: a.ending + b.ending,
  }
}

fn has_each_pass_once(numbers: [Pass]) -> Bool {
  numbers.all(number => number <= numbers.size) and Set.of(numbers).size == numbers.size
}

// An ending with a forward sign may start a section that has nothing but endings. It's this
// section's own if it, and those that follow it, have just the numbers that this one lacks.
fn Section.has_ending_at(self, measures: [Measure], at: Size) -> Bool {
  starting = barline_before(measures, at).ending
  if starting.is_empty() or at == measures.size { return false }

  var numbers = @numbers + starting
  for next in at + 1..measures.size {
    barline = barline_before(measures, next)
    is_gap = barline.ending.is_empty() and (barline.stops_ending or barline.backward is not none)
    if is_gap or (barline.has_forward and has_each_pass_once(numbers)) { break }
    numbers.extend(barline.ending)
    if Set.of(numbers).size < numbers.size { return false }
  }

  has_each_pass_once(numbers)
}

fn Section.count_passes(self, measures: [Measure]) -> Pass {
  claim if succeeds {
    every number in @numbers { number <= result }
  }

  first = @start + (@endings.find_where(numbers => not numbers.is_empty()) else panic("it has one"))
  if not has_each_pass_once(@numbers) {
    fail fault(measures, first, "the endings don't number each pass once")
  }

  if not @has_backward {
    fail fault(measures, first, "the endings have no backward repeat sign")
  }

  // After a lone ending's passes, the section is played once more without it.
  Pass.of(@numbers.size + Int(@ending_count == 1))
    else fail fault(measures, first, "with the pass after its only ending, there are more than 99")
}

// Adds the section's bars, and starts the next section.
fn Section.play(edit self, passes: Pass, edit route: Route) {
  proved require every numbers in @endings { numbers.is_empty() or numbers[0] <= passes }
  claim @start == old @start + old @endings.size and @endings.is_empty() and @numbers.is_empty()
  claim every i in old route.order { route.order.has(i) }
  claim every i in old @start..@start { route.order.has(i) }

  var reached = @marks_from
  for pass in 1..passes + 1 {
    invariant every i in @start..@start + @endings.size {
      if (@endings[i - @start].first() else 1) < pass { route.order.has(i) }
    }

    // Each pass starts from the same marks, so an ending never has another's.
    reached = @marks_from
    for i, numbers in @endings {
      invariant every j in @start..@start + i {
        if (@endings[j - @start].first() else 1) == pass { route.order.has(j) }
      }

      if numbers.is_empty() or numbers.has(pass) {
        at = @start + i
        route.order.push(at)
        if reached != at { route.marks_from[at] = reached }
        reached = at + 1
      }
    }
  }

  self = Section { start: @start + @endings.size, marks_from: reached }
}
