// Redraws the traffic or the demand curve along a stroke of the pointer.
must not panic

import ./calendar
import ./demand
import ./frame { Point }
import ./grips { traffic_notch }
import ./money
import ./shoppers { Market }

pub type Pen = traffic | curve

// `stroke` is the pointer's whole path, in the units of the pen's chart.
pub fn drawn(take market: Market, pen: Pen, stroke: [Point]) -> Market {
  // A sketch on one chart leaves the other, and how shoppers wait, as they were.
  claim result.waiting == (old market).waiting
  claim if pen is :traffic {
    result.curve == (old market).curve
  } else {
    result.traffic == (old market).traffic
  }

  match pen {
    :traffic => for (week, visitors) in readings(stroke.map(by_week), calendar.weeks) {
      notches = (visitors / F64(traffic_notch)).round()
        .to_int_clamped(0, shoppers.max_traffic / traffic_notch)
      market.traffic[week] = notches * traffic_notch
    }
    :curve => for (knot, percent) in readings(stroke.map(by_knot), demand.knots) {
      market.curve = market.curve.shaped(knot, percent.round().to_int_clamped(0, 100))
    }
  }

  market
}

// A point of a stroke, where `place` is a whole number at the middle of each week or at each knot.
data Mark { place: F64, value: F64 }

fn by_week(point: Point) -> Mark { Mark { place: point.x / 7.0 - 0.5, value: point.y } }

fn by_knot(point: Point) -> Mark {
  place = (point.y - F64(money.lowest_price.units)) / F64(demand.knot_spacing.units)
  Mark { place, value: point.x }
}

// Each place that the stroke has reached, with the stroke's value there. They close in on the
// pointer, so that its place wins where the demand curve would bend back.
fn readings(stroke: [Mark], count: Int) -> List<(Int, F64)> {
  require count > 0
  claim every reading in result { 0 <= reading.0 < count }

  pointer = stroke.last() else return []
  current = pointer.nearest_place(count)
  visited = stroke.map(mark => mark.nearest_place(count))
  (first, last) = (visited.min() else current, visited.max() else current)

  // A stroke that keeps to one place is dragging that dot.
  if first == last { return [(first, pointer.value)] }

  before = List.filled_by(current - first, i => first + i)
  after = List.filled_by(last - current, i => last - i)
  (before + after + [current]).map(place => (place, value_at(stroke, F64(place))))
}

fn Mark.nearest_place(self, count: Int) -> Int {
  require count > 0

  @place.round().to_int_clamped(0, count - 1)
}

// The value where the stroke last crossed a place, or if it never has, where it came nearest.
fn value_at(stroke: [Mark], place: F64) -> F64 {
  require not stroke.is_empty()

  var nearest = stroke[0]
  for i in 1..stroke.size {
    (from, to) = (stroke[i - 1], stroke[i])
    if min(from.place, to.place) < place < max(from.place, to.place) {
      along = (place - from.place) / (to.place - from.place)
      nearest = Mark { place, value: from.value + along * (to.value - from.value) }
    } else if (to.place - place).abs() <= (nearest.place - place).abs() {
      nearest = to
    }
  }

  nearest.value
}
