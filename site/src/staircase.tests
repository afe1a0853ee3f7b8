import ./samples { StairsParts, stairs_of }

fn three_steps() -> Staircase { stairs_of([(0, 199.99), (20, 149.99), (40, 99.99)]) }

fn allows(change: Change) -> Bool { three_steps().after(change) is not none }

test "a price starts on its day, and lasts until the next cut" {
  stairs = three_steps()
  expect stairs.index_on(19) == 0 and stairs.index_on(20) == 1 and stairs.index_on(55) == 2
  expect stairs.end_of(0) == 20 and stairs.end_of(2) == 56
}

test "a price may touch the floor, but not go under it" {
  expect allows(:move(2, Step { day: 40, price: 80.00 }))
  expect not allows(:move(2, Step { day: 40, price: 79.99 }))
}

test "cuts may be exactly the minimum apart, but no closer" {
  expect allows(:move(1, Step { day: 33, price: 149.99 }))
  expect not allows(:move(1, Step { day: 34, price: 149.99 }))
  expect allows(:add(1, Step { day: 7, price: 179.99 }))
  expect not allows(:add(1, Step { day: 6, price: 179.99 }))
}

test "a cut has to lower the price" {
  expect allows(:move(1, Step { day: 20, price: 199.98 }))
  expect not allows(:move(1, Step { day: 20, price: 199.99 }))
}

test "the opening price can't be removed or put off" {
  expect allows(:remove(1)) and not allows(:remove(0)) and not allows(:remove(3))
  expect not allows(:move(0, Step { day: 1, price: 199.99 }))
}

test "a cut that's moved past another takes its place in date order" {
  expect three_steps().after(:move(2, Step { day: 13, price: 150 }))?.steps
    == stairs_of([(0, 199.99), (13, 150), (20, 149.99)]).steps
  expect three_steps().after(:move(1, Step { day: 47, price: 80 }))?.steps
    == stairs_of([(0, 199.99), (40, 99.99), (47, 80)]).steps
}

test "a step can't pass another by breaking a rule" {
  expect not allows(:move(2, Step { day: 14, price: 150 }))
  expect not allows(:move(2, Step { day: 13, price: 149.99 }))
  expect not allows(:move(1, Step { day: 47, price: 79.99 }))
  expect not allows(:move(2, Step { day: 0, price: 200 }))
  expect not allows(:move(0, Step { day: 30, price: 120 }))
}

test "a higher floor lifts the first price under it, and drops the cuts after that" {
  expect three_steps().under(Rules { floor: 150, min_days: 7 }).steps
    == stairs_of([(0, 199.99), (20, 150)]).steps
  expect three_steps().under(Rules { floor: 200, min_days: 7 }).steps == stairs_of([(0, 200)]).steps
}

test "a longer gap puts cuts off, and drops one that would come after New Year" {
  expect three_steps().under(Rules { floor: 80, min_days: 27 }).steps
    == stairs_of([(0, 199.99), (27, 149.99), (54, 99.99)]).steps
  expect three_steps().under(Rules { floor: 80, min_days: 28 }).steps
    == stairs_of([(0, 199.99), (28, 149.99)]).steps
}

test "rules that the steps already keep leave them alone" (parts: StairsParts, rules: Rules) {
  stairs = parts.build()
  expect (stairs.under(rules).steps == stairs.steps) == keeps_rules(stairs.steps, rules)
}
