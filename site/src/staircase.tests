fn three_steps() -> Staircase {
  steps: List<Step> = [
    Step { day: 0, price: 199.99 },
    Step { day: 20, price: 149.99 },
    Step { day: 40, price: 99.99 },
  ]
  Staircase.of(steps, Rules { floor: 80.00, min_days: 7 }) else panic("these keep the rules")
}

fn allows(change: Change) -> Bool { three_steps().after(change) is not none }

test "a price starts on its day, and lasts until the next cut" {
  stairs = three_steps()
  expect stairs.index_on(19) == 0 and stairs.index_on(20) == 1 and stairs.index_on(55) == 2
  expect stairs.end_of(0) == 20 and stairs.end_of(2) == 56
}

test "a price may touch the floor, but not go under it" {
  expect allows(:move(2, Step { day: 40, price: 80.00 }))
  expect not allows(:move(2, Step { day: 40, price: 79.99 }))
}

test "cuts may be exactly the minimum apart, but no closer" {
  expect allows(:move(1, Step { day: 33, price: 149.99 }))
  expect not allows(:move(1, Step { day: 34, price: 149.99 }))
  expect allows(:add(1, Step { day: 7, price: 179.99 }))
  expect not allows(:add(1, Step { day: 6, price: 179.99 }))
}

test "a cut has to lower the price" {
  expect allows(:move(1, Step { day: 20, price: 199.98 }))
  expect not allows(:move(1, Step { day: 20, price: 199.99 }))
}

test "the opening price can't be removed or put off" {
  expect allows(:remove(1)) and not allows(:remove(0)) and not allows(:remove(3))
  expect not allows(:move(0, Step { day: 1, price: 199.99 }))
}
