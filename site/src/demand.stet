// The demand curve, which is the share of shoppers who would pay each price.
must not panic

import json { Json }
import ./money { Price, Usd }

// The curve is shaped at a knot every $20, and runs straight from one to the next.
pub const knots = 9
pub const knot_spacing: Usd = 20.00
const cents_between_knots = 2000

// A share is counted in these parts, which are fine enough to be exact at every price.
pub const whole_share = 200_000

pub type Percent = Int where 0 <= it <= 100
pub type Knot = Int where 0 <= it < knots

// The knots go from the lowest price to the highest.
pub type Curve { pub readonly percents: List<Percent> }
  claim @percents.size == knots
  // Whoever would pay a price would pay less, too.
  claim every knot in 1..knots { @percents[knot] <= @percents[knot - 1] }

pub Curve is Json

pub fn Curve.of(take percents: List<Percent>) -> Curve? {
  claim (result is not none)
    == (percents.size == knots and every knot in 1..knots { percents[knot] <= percents[knot - 1] })
  claim if result is some(curve) { curve.percents == percents }

  if percents.size != knots { return none }
  for knot in 1..knots {
    if percents[knot] > percents[knot - 1] { return none }
  }

  Curve { percents }
}

pub fn price_at(knot: Knot) -> Usd {
  claim result.units == 4000 + 2000 * knot

  money.lowest_price + knot_spacing * knot
}

// How many of each `whole_share` shoppers would pay this price.
pub fn Curve.share_at(self, price: Price) -> Int {
  claim 0 <= result <= whole_share

  // At a knot it's that knot's percent, and between two it's on the straight line that joins them.
  claim every knot in 0..knots {
    if price == price_at(knot) { 100 * result == @percents[knot] * whole_share }
  }

  claim every knot in 0..knots - 1 {
    if price_at(knot) <= price <= price_at(knot + 1) {
      result
        == @percents[knot] * (price_at(knot + 1) - price).units
          + @percents[knot + 1] * (price - price_at(knot)).units
    }
  }

  cents = (price - money.lowest_price).units
  below = min(cents / cents_between_knots, knots - 2)
  past = cents - below * cents_between_knots
  @percents[below] * (cents_between_knots - past) + @percents[below + 1] * past
}

// A cut never puts shoppers off, even by a cent between two knots.
pub proof fn cheaper_sells_no_less(curve: Curve, cheaper: Price, dearer: Price) {
  require cheaper <= dearer
  claim curve.share_at(cheaper) >= curve.share_at(dearer)
}

// Moves one knot, which pushes along any others that are in its way.
pub fn Curve.shaped(self, knot: Knot, percent: Percent) -> Curve {
  claim result.percents[knot] == percent
  claim every other, before in @percents {
    is_in_the_way = if other < knot { before < percent } else { other == knot or before > percent }
    result.percents[other] == if is_in_the_way { percent } else { before }
  }

  var percents = List<Percent>()
  for other, before in @percents {
    percents.push(
      if other < knot {
        max(before, percent)
      } else if other > knot {
        min(before, percent)
      } else {
        percent
      }
    )
  }

  Curve { percents }
}
