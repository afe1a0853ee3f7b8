import ./examples { SeasonParts, round_season, slow_season, stairs_of }

test "a season with stock to spare" {
  forecast = round_season().forecast()
  expect forecast.sold == 1740 and forecast.left == 260
  expect forecast.revenue == Usd.units(100 * (186 * 200 + 642 * 160 + 912 * 120))
  expect forecast.margin == 249_360 + 7_800 - 140_000
  expect forecast.sold_out_on() is none and forecast.turned_away() == 0
}

test "when the stock runs out on the day of a cut, those who waited are served first" {
  forecast = round_season(units: 186 + 642 + 50).forecast()
  expect forecast.sold_out_on() == 40 and forecast.turned_away() == 862
  expect forecast.days[40].sold == Crowd { held_out: 42, came_back: 8 }
}

test "on that day holdouts come first, then those who came back, and then those who walk in" {
  // On the day of the second cut, 42 have held out, 70 come back and 50 walk in.
  (stock, served) = each(
    (41, Crowd { held_out: 41 }),
    (42 + 70, Crowd { held_out: 42, came_back: 70 }),
    (42 + 70 + 1, Crowd { held_out: 42, came_back: 70, walked_in: 1 }),
  )
  expect round_season(units: 186 + 642 + stock).forecast().days[40].sold == served
}

test "selling the last unit to the last shopper is selling out" {
  forecast = round_season(units: 1740).forecast()
  expect forecast.sold_out_on() == 55 and forecast.turned_away() == 0
}

test "odd cents aren't lost" {
  season = Season { ..round_season(units: 333), stairs: stairs_of([(0, 149.99)]) }
  expect season.forecast().revenue == 49_946.67
}

test "an empty store loses the cost of the shipment, less its clearance" {
  var season = round_season()
  season.market.traffic = List.filled(8, 0)
  expect season.margin() == -80_000
}

test "holdouts cost the cut that they waited for, and comebacks save units from clearance" {
  expect round_season().waiting_bill() == WaitingBill {
    if_nobody_waited: Usd.units(100 * (200 * 200 + 600 * 160 + 800 * 120 + 400 * 30 - 140_000)),
    comeback_gain: Usd.units(100 * (70 * (160 - 30) + 70 * (120 - 30))),
    holdout_cost: Usd.units(100 * (14 + 42) * 40),
  }
}

test "shoppers who hold out never raise the margin" (parts: SeasonParts) {
  expect parts.build().waiting_bill().holdout_cost >= 0
}

test "a closed day sells what was entered, even over its traffic, and has no kinds of buyer" {
  // A hundred visit each day, and on the day of the first cut 84 of them would have waited.
  forecast = round_season().with_sales(List.filled(20, 0) + [500]).forecast()
  crowd = Crowd { actual: 500 }
  expect forecast.days[20] == SalesDay { price: 160, wanted: crowd, sold: crowd, left: 1500 }
  expect forecast.days[19].units() == 0 and forecast.days[21].sold == Crowd { walked_in: 30 }

  // The rest of that step has 30 a day, of whom 42 in all hold out and are among the next
  // one's 912.
  expect forecast.turned_away() == 0 and forecast.sold == 500 + 19 * 30 - 42 + 912
}

test "a shipment that actual sales have used up ran out on the last day that sold" {
  forecast = round_season(units: 30).with_sales([10, 20, 0]).forecast()
  expect forecast.sold_out_on() == 1 and forecast.revenue == 6000
  expect forecast.days[2].turned_away() == 0 and forecast.days[3].turned_away() == 10
}

test "a day remembers the cut that its visitors could see as it closed" {
  awaited = slow_season().closed.map(day => day.awaited?.day)
  expect awaited[7] is none and awaited[8] == 18 and awaited[13] == 18
}

test "reopening every day gives back the season as it was" {
  expect slow_season().margin() == 93_619 and slow_season().with_sales([]).margin() == 94_969
}
