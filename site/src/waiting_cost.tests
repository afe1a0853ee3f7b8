import ./samples { SeasonParts, replanned, round_season }

test "holdouts cost the cut that they waited for, and comebacks save units from clearance" {
  expect bill(round_season()) == WaitingBill {
    if_nobody_waited: Usd.units(100 * (200 * 200 + 600 * 160 + 800 * 120 + 400 * 30 - 140_000)),
    comeback_gain: Usd.units(100 * (70 * (160 - 30) + 70 * (120 - 30))),
    holdout_cost: Usd.units(100 * (14 + 42) * 40),
  }
}

test "shoppers who hold out never raise the margin" (parts: SeasonParts) {
  expect bill(parts.build()).holdout_cost >= 0
}

test "the bill leaves those who were already waiting alone" {
  // The three open days before the cut add 6 holdouts and 30 comebacks to the closed days' 8
  // and 40.
  season = replanned([(0, 200), (20, 160)])
  bill = bill(season)
  expect bill.holdout_cost == 6 * 40 and bill.comeback_gain == 30 * (160 - 30)
  expect billed_holdouts(season) == 6
}

test "those who have held out since a closed day are served before the ones who are billed" {
  (stock, billed) = each((5, 0), (10, 2))
  var season = replanned([(0, 200), (20, 160)])
  season.shipment.units = 170 + 3 * 8 + stock
  expect billed_holdouts(season) == billed
}
