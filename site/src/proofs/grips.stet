// Why a step that starts on a rung moves by fives of dollars: its open prices are $5 apart.
part of grips

spec fn is_rung(price: Price) -> Bool { price.units % 500 == 499 }

// A run of rungs with none left out, which may have the floor under it.
spec fn is_run_of_rungs(prices: [Price]) -> Bool {
  prices.size > 0
    and prices.strictly_sorted((a, b) => a < b)
    and (every i in 1..prices.size { is_rung(prices[i]) })
    and (every price: Price {
      if is_rung(price) and prices[0] <= price <= prices[prices.size - 1] { prices.has(price) }
    })
}

proof fn gap_below(prices: [Price], at: Int) {
  require is_run_of_rungs(prices), 1 <= at < prices.size
  claim prices[at].units - prices[at - 1].units <= 500

  // A wider gap would leave out a rung.
  if prices[at].units - prices[at - 1].units > 500 {
    between: Price = prices[at] - ladder.spacing
    prove is_rung(between)
  }
}

proof fn evenly_spaced(prices: [Price], low: Int, high: Int) {
  require is_run_of_rungs(prices), 0 <= low <= high < prices.size, is_rung(prices[low])
  claim prices[high].units == prices[low].units + 500 * (high - low)

  if low < high {
    evenly_spaced(prices, low, high - 1)
    gap_below(prices, high)
  }
}

// From a rung, counting prices comes to the same as counting fives of dollars and then snapping.
proof fn counting_is_snapping(prices: [Price], from: Int, notches: Int) {
  require is_run_of_rungs(prices), 0 <= from < prices.size, is_rung(prices[from])

  spec to = max(0, min(from + notches, prices.size - 1))
  spec goal = prices[from].units + 500 * notches
  claim every price in prices {
    (prices[to].units - goal).abs() <= (price.units - goal).abs()
  }

  if to >= from {
    evenly_spaced(prices, from, to)
  } else if to > 0 {
    // Going down is the same, while it stays on the rungs.
    evenly_spaced(prices, to, from)
  } else {
    // The lowest price may be the floor, which is at most $5 under the first rung.
    evenly_spaced(prices, 1, from)
    gap_below(prices, 1)
  }
}
