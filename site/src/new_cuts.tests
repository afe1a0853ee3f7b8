import ./examples { StairsParts, round_stairs, stairs_of }

test "a point snaps to a day and a rung, if a cut is allowed there" {
  expect at(round_stairs(), Point { x: 29.6, y: 14100.0 })
    == NewCut { index: 2, step: Step { day: 30, price: 139.99 } }
  expect at(round_stairs(), Point { x: 26.0, y: 14100.0 }) is none
  expect at(round_stairs(), Point { x: 30.0, y: 17000.0 }) is none
}

test "without a point, the longest step is split" {
  expect anywhere(stairs_of([(0, 200), (16, 160), (40, 120)]))
    == NewCut { index: 2, step: Step { day: 28, price: 139.99 } }
  expect anywhere(stairs_of([(0, 80)])) is none
}

test "a cut is found whenever the ladder has room for one" (parts: StairsParts) {
  stairs = parts.build()
  prices = ladder.prices_for(stairs)
  var has_room = false
  for day in 0..calendar.days {
    has_room = has_room or prices.any(price => allowed(stairs, Step { day, price }) is not none)
  }

  expect (anywhere(stairs) is not none) == has_room
}
