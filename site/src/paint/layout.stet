// Turns your footing into walls and shade roofs. Their heights are only for the eye.
import random
import ../rules/journey { Journey }
import ./geometry { Point, x_of }

pub const gate_floor = -112.0
pub const their_floor = -296.0
const camel_back = -40.0

// `first` and `last` are steps.
pub data Terrace { first: Int, last: Int, top: F64, is_roof: Bool }

pub data Layout { terraces: List<Terrace>, gate: Int }

pub fn Layout.new(journey: Journey, seed: Int) -> Layout {
  var rng = random.new(seed), terraces = List<Terrace>(), first = 0
  while first < journey.gate() {
    var last = first
    if journey.holds_you(first) {
      is_roof = terraces.size % 2 == 1
      if first + 1 < journey.gate() and journey.holds_you(first + 1) { last += 1 }
      top = (if is_roof { -122.0 } else { -90.0 }) - F64(rng.below(20))
      terraces.push(Terrace { first, last, top, is_roof })
    }

    first = last + 1
  }

  Layout { terraces, gate: journey.gate() }
}

pub fn Layout.terrace_at(self, step: Int) -> Terrace? {
  @terraces.first_where(terrace => terrace.first <= step <= terrace.last)
}

// Where your feet come to rest at this step.
pub fn Layout.your_spot(self, step: Int) -> Point {
  top = if step == @gate { gate_floor } else { @terrace_at(step)?.top else camel_back }
  Point(x_of(step), top)
}

pub fn their_spot(step: Int) -> Point { Point(x_of(step), their_floor) }
