// The demand curve, which is the share of shoppers who would pay each price.
import json { Json }
import ./money { Price, Usd }

// The curve is shaped at a knot every $20, and runs straight from one to the next.
pub const knots = 9
pub const knot_spacing: Usd = 20.00
const cents_between_knots = 2000

// A share is counted in these parts, which are fine enough to be exact at every price.
pub const whole_share = 200_000

pub type Percent = Int where 0 <= it <= 100
pub type Knot = Int where 0 <= it < knots

// The knots go from the lowest price to the highest.
pub type Curve { pub readonly percents: List<Percent> }
  claim @percents.size == knots
  // Whoever would pay a price would pay less, too.
  claim every knot in 1..knots { @percents[knot] <= @percents[knot - 1] }

pub Curve is Json

pub fn Curve.of(take percents: List<Percent>) -> Curve? {
  if percents.size != knots { return none }
  for knot in 1..knots {
    if percents[knot] > percents[knot - 1] { return none }
  }

  Curve { percents }
}

pub fn price_at(knot: Knot) -> Usd { money.lowest_price + knot_spacing * knot }

// How many of each `whole_share` shoppers would pay this price.
pub fn Curve.share_at(self, price: Price) -> Int {
  cents = (price - money.lowest_price).units
  below = min(cents / cents_between_knots, knots - 2)
  past = cents - below * cents_between_knots
  @percents[below] * (cents_between_knots - past) + @percents[below + 1] * past
}

// Moves one knot, which pushes along any others that are in its way.
pub fn Curve.shaped(self, knot: Knot, percent: Percent) -> Curve {
  claim result.percents[knot] == percent

  var percents = List<Percent>()
  for other, before in @percents {
    percents.push(
      if other < knot {
        max(before, percent)
      } else if other > knot {
        min(before, percent)
      } else {
        percent
      }
    )
  }

  Curve { percents }
}

fn example() -> Curve {
  Curve.of([90, 80, 70, 60, 50, 40, 30, 20, 0]) else panic("this curve falls")
}

test "the curve passes through its knots, and runs straight between them" {
  expect example().share_at(40.00) == whole_share * 90 / 100
  expect example().share_at(180.00) == whole_share * 20 / 100
  expect example().share_at(185.00) == whole_share * 15 / 100
  expect example().share_at(199.99) == 20
  expect example().share_at(200.00) == 0
}

test "a knot pushes only those that are in its way" {
  expect example().shaped(4, 75).percents == [90, 80, 75, 75, 75, 40, 30, 20, 0]
  expect example().shaped(4, 25).percents == [90, 80, 70, 60, 25, 25, 25, 20, 0]
}

expect Curve.of([90, 80, 70, 60, 50, 40, 30, 20, 21]) is none
expect Curve.of([90, 80]) is none
expect price_at(knots - 1) == money.highest_price
expect knot_spacing.units == cents_between_knots and whole_share == 100 * cents_between_knots
