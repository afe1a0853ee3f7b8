// The prices that a shop would put on a ticket: $44.99, $49.99 and so on up to $199.99. Dragging
// snaps to these, and the advice chooses among them.
import ./money { Price, Usd }
import ./staircase { Staircase }

pub const spacing: Usd = 5.00
const rung_count = 32

fn rung(number: Int) -> Price {
  require 0 <= number < rung_count

  money.lowest_price + spacing * (number + 1) - 0.01
}

pub const rungs: List<Price> = List.filled_by(rung_count, number => rung(number))

// The rungs, the floor itself, and any price that has been typed for a step.
pub fn prices_for(stairs: Staircase) -> List<Price> {
  claim every price: Price {
    result.has(price)
      == (price.units % 500 == 499
        or price == stairs.rules.floor
        or stairs.steps.any(step => step.price == price))
  }

  // None comes twice.
  claim every later in 0..result.size {
    every earlier in 0..later { result[earlier] != result[later] }
  }

  var prices = copy rungs
  if not prices.has(stairs.rules.floor) { prices.push(stairs.rules.floor) }
  for step in stairs.steps {
    if not prices.has(step.price) { prices.push(step.price) }
  }

  prices
}

expect rungs.first() == 44.99
  and rungs.last() == 199.99
  and rungs.all(price => price.units % 500 == 499)
