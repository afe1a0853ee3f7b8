// Redraws the traffic or the demand curve along a stroke of the pointer.
must not panic

import ./calendar
import ./demand
import ./frame { Point }
import ./grips { traffic_notch }
import ./money
import ./shoppers { Market }

pub type Pen = traffic | curve

// `from` and `to` are the ends of the stroke's latest stretch, in the units of the pen's chart.
pub fn drawn(take market: Market, pen: Pen, from: Point, to: Point) -> Market {
  match pen {
    :traffic => for (week, visitors) in crossings(by_week(from), by_week(to), calendar.weeks) {
      notches = (visitors / F64(traffic_notch)).round()
        .to_int_clamped(0, shoppers.max_traffic / traffic_notch)
      market.traffic[week] = notches * traffic_notch
    }
    :curve => for (knot, percent) in crossings(by_knot(from), by_knot(to), demand.knots) {
      market.curve = market.curve.shaped(knot, percent.round().to_int_clamped(0, 100))
    }
  }

  market
}

// A point of a stroke, where `place` is a whole number at the middle of each week or at each knot.
data Mark { place: F64, value: F64 }

fn by_week(point: Point) -> Mark { Mark { place: point.x / 7.0 - 0.5, value: point.y } }

fn by_knot(point: Point) -> Mark {
  place = (point.y - F64(money.lowest_price.units)) / F64(demand.knot_spacing.units)
  Mark { place, value: point.x }
}

// The place where the stretch ends, and any that it jumped over, each with the stroke's value
// there.
fn crossings(from: Mark, to: Mark, count: Int) -> List<(Int, F64)> {
  require count > 0

  first = from.place.round().to_int_clamped(0, count - 1)
  last = to.place.round().to_int_clamped(0, count - 1)
  var found = List<(Int, F64)>()
  for place in min(first, last) + 1..max(first, last) {
    along = (F64(place) - from.place) / (to.place - from.place)
    found.push((place, from.value + along * (to.value - from.value)))
  }

  found.push((last, to.value))
  found
}
