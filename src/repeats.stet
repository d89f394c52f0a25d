// Plays out a piece's repeats.
import ./musicxml { Measure }
import ./score { Span }
import ./sections { Section }

pub data Route {
  sections: List<Section>,
  order: List<Size>,  // the index of each bar's measure
}

// The measure that's played just before a bar, unless that's the first.
pub fn Route.measure_before(self, bar: Size) -> Size? { @order.get(bar - 1) }

pub fn play_out(measures: [Measure]) -> Route {
  // Whatever the signs, no measure goes unplayed.
  claim if succeeds {
    every i in 0..measures.size { result.order.has(i) }
  }

  found = sections.find(measures)
  var order = List<Size>()
  for section in found { play(section, edit order) }

  Route { sections: found, order }
}

// The piece as if it had no signs.
pub fn straight_through(measures: [Measure]) -> Route {
  body = Span { end: measures.size }
  Route { sections: [Section { body }], order: body.indexes() }
}

fn play(section: Section, edit order: List<Size>) {
  claim every i in old order { order.has(i) }
  claim every i: Size {
    if section.plays(i) { order.has(i) }
  }

  for pass in 1..section.passes + 1 {
    invariant every i in section.body.start..section.body.end { pass == 1 or order.has(i) }
    invariant every ending in section.endings {
      if ending.numbers.size > 0 and ending.numbers[0] < pass { has_all(order, ending.measures) }
    }

    add(section.body, edit order)
    for ending in section.endings {
      if ending.numbers.has(pass) { add(ending.measures, edit order) }
    }
  }
}

spec fn has_all(order: [Size], measures: Span) -> Bool {
  every i in measures.start..measures.end { order.has(i) }
}

fn add(measures: Span, edit order: List<Size>) {
  claim every i in old order { order.has(i) }
  claim has_all(order, measures)

  for i in measures.start..measures.end { order.push(i) }
}
