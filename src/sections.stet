// Divides a piece into sections by its repeat signs and endings, and refuses those that make no
// sense. A barline has the index of the measure on its right.
import ./lines { Mistake }
import ./musicxml { Barline, Measure, Pass }
import ./score { Span }

// Each pass plays the body, which may be empty, and then any ending that has the pass's number.
pub data Section { body: Span, passes: Pass = 1, endings: List<Ending> = [] }

pub data Ending { measures: Span, numbers: List<Pass> }

pub spec fn Ending.has(self, measure: Int) -> Bool { @measures.start <= measure < @measures.end }

// Whether one of its passes comes to a measure.
pub spec fn Section.plays(self, measure: Int) -> Bool {
  @body.start <= measure < @body.end or any ending in @endings {
    ending.has(measure) and ending.numbers.size > 0 and ending.numbers[0] <= @passes
  }
}

// The sections follow one another, in written order.
pub fn find(measures: [Measure]) -> List<Section> {
  // Whatever the signs, no measure goes unplayed.
  claim if succeeds { play_all(result, measures.size) }

  signs = Signs(measures)
  if signs.barlines[0].stops_ending { fail signs.fault(0, none_is_open) }

  var found = List<Section>(), start: Size = 0
  while start < measures.size {
    invariant play_all(found, start)

    (section, end) = signs.section_from(start)
    found.push(section)
    start = end
  }

  signs.check_last_barline()
  found
}

// Whether each of the first `count` measures is played.
pub spec fn play_all(sections: [Section], count: Int) -> Bool {
  every i in 0..count {
    any section in sections { section.plays(i) }
  }
}

type Signs { measures: [Measure], barlines: List<Barline> }

// A barline's signs may be written in the measure on either side of it.
fn Signs.new(measures: [Measure]) -> Signs {
  barlines = List.filled_by(measures.size + 1, at => {
    (a, b) = (measures.get(at - 1)?.right else Barline {}, measures.get(at)?.left else Barline {})
    Barline {
      stops_ending: a.stops_ending or b.stops_ending,
      backward: a.backward else b.backward,
      has_forward: a.has_forward or b.has_forward,
      ending: a.ending + b.ending,
    }
  })

  Signs { measures, barlines }
}

// Whether it ends the ending, or the section with none, that's on its left.
fn closes(barline: Barline) -> Bool { barline.stops_ending or barline.backward is not none }

fn starts_ending(barline: Barline) -> Bool { not barline.ending.is_empty() }

// The first barline after `start` that's wanted, or else the last of the piece.
fn Signs.next(self, start: Size, is_wanted: fn(Barline) -> Bool) -> Size {
  var at = start + 1
  while at < @measures.size and not is_wanted(@barlines[at]) { at += 1 }
  at
}

const none_is_open = "an ending stops, but none is open"
const nested = "a repeat starts inside another"

// Names the measure at `index`, or the last one if that's past the end.
fn Signs.fault(self, index: Size, message: Str) -> Mistake {
  measure = @measures[min(index, @measures.size - 1)]
  measure.mistake(measure.line, message)
}

fn Signs.check_last_barline(self) {
  if starts_ending(@barlines[@measures.size]) {
    fail @fault(@measures.size, "an ending starts after the last measure")
  }
}

// Returns the section that starts at a barline, and the barline at which it ends.
fn Signs.section_from(self, start: Size) -> (Section, Size) {
  claim if succeeds {
    every i in start..result.1 { result.0.plays(i) }
  }

  opening = @barlines[start]
  if starts_ending(opening) { return @with_endings(Span { start, end: start }) }

  // The body runs to the next sign of any kind.
  end = @next(start, barline => closes(barline) or barline.has_forward or starts_ending(barline))
  (body, closing) = (Span { start, end }, @barlines[end])
  if closing.stops_ending { fail @fault(end - 1, none_is_open) }
  if closing.backward is some(passes) { return (Section { body, passes }, end) }
  if closing.has_forward and opening.has_forward { fail @fault(end, nested) }
  if closing.has_forward or end == @measures.size { return (Section { body }, end) }
  @with_endings(body)
}

fn Signs.with_endings(self, body: Span) -> (Section, Size) {
  claim if succeeds {
    every i in body.start..result.1 { result.0.plays(i) }
  }

  run = @run_from(body.end)
  if run.forward_sign is some(at) and @is_nested(at, run) { fail @fault(at, nested) }

  // With no forward sign before it, an ending on the last barline would be one of this section's.
  if run.end == @measures.size and run.forward_sign is none { @check_last_barline() }

  passes = @count_passes(run)
  (Section { body, passes, endings: run.endings }, run.end)
}

// Endings that follow one another with no gap, as far as the first forward sign.
type Run {
  start: Size,
  end: Size,
  endings: List<Ending> = [],
  numbers: List<Pass> = [],    // of all of them
  has_backward: Bool = false,  // after any of them
  forward_sign: Size? = none,  // inside the last, or on the barline at its end
}

// It's empty if no ending starts at that barline.
fn Signs.run_from(self, start: Size) -> Run {
  claim result.start == start
  claim every i in start..result.end {
    any ending in result.endings { ending.has(i) }
  }

  claim every ending in result.endings {
    ending.numbers.size > 0 and result.numbers.has(ending.numbers[0])
  }

  var run = Run { start, end: start }
  while run.end < @measures.size and starts_ending(@barlines[run.end]) {
    (first, numbers) = (run.end, @barlines[run.end].ending[..])
    run.end = @next(first, barline => closes(barline) or starts_ending(barline))
    run.endings.push(Ending { measures: Span { start: first, end: run.end }, numbers })
    run.numbers.extend(numbers)
    run.has_backward |= @barlines[run.end].backward is not none
    if @barlines[first + 1..run.end + 1].find_where(barline => barline.has_forward) is some(i) {
      run.forward_sign = first + 1 + i
      break
    }
  }

  run
}

// A run's forward sign starts a new section, unless it comes while the last ending is still open,
// or the runs after it have just the numbers that this one lacks.
fn Signs.is_nested(self, forward_sign: Size, run: Run) -> Bool {
  is_open = forward_sign < run.end or not (closes(@barlines[run.end]) or run.end == @measures.size)
  if is_open { return true }

  var numbers = copy run.numbers, end = run.end
  while are_distinct(numbers) {
    later = @run_from(end)
    if later.endings.is_empty() { break }
    numbers.extend(later.numbers)
    if has_each_pass_once(numbers) { return true }
    end = later.end
  }

  false
}

fn are_distinct(numbers: [Pass]) -> Bool { Set.of(numbers).size == numbers.size }

fn has_each_pass_once(numbers: [Pass]) -> Bool {
  numbers.all(number => number <= numbers.size) and are_distinct(numbers)
}

fn Signs.count_passes(self, run: Run) -> Pass {
  claim if succeeds {
    every number in run.numbers { number <= result }
  }

  if not has_each_pass_once(run.numbers) {
    fail @fault(run.start, "the endings don't number each pass once")
  }

  if not run.has_backward {
    fail @fault(run.start, "the endings have no backward repeat sign")
  }

  // After a lone ending's passes, the section is played once more without it.
  Pass.of(run.numbers.size + Int(run.endings.size == 1))
    else fail @fault(run.start, "with the pass after its only ending, there are more than 99")
}
