fn example() -> Curve {
  Curve.of([90, 80, 70, 60, 50, 40, 30, 20, 0]) else panic("this curve falls")
}

test "the curve passes through its knots, and runs straight between them" {
  expect example().share_at(40.00) == whole_share * 90 / 100
  expect example().share_at(180.00) == whole_share * 20 / 100
  expect example().share_at(185.00) == whole_share * 15 / 100
  expect example().share_at(199.99) == 20
  expect example().share_at(200.00) == 0
}

test "a knot pushes only those that are in its way" {
  expect example().shaped(4, 75).percents == [90, 80, 75, 75, 75, 40, 30, 20, 0]
  expect example().shaped(4, 25).percents == [90, 80, 70, 60, 25, 25, 25, 20, 0]
}

expect Curve.of([90, 80, 70, 60, 50, 40, 30, 20, 21]) is none
expect Curve.of([90, 80]) is none
expect price_at(knots - 1) == money.highest_price
expect knot_spacing.units == cents_between_knots and whole_share == 100 * cents_between_knots
