import ./examples { round_season, stairs_of }

test "scarce stock is best kept from the cut altogether" {
  // All 500 would sell at $200 by New Year, and any cut before then sells some for less.
  best = suggest(Season { ..round_season(units: 500), stairs: stairs_of([(0, 200), (20, 160)]) })
    else panic("dropping the cut helps")
  expect best.change == :remove(1) and best.gain == Usd.units(100 * (500 - 186) * 40)
}

test "there's no advice when everything sells at the highest price" {
  expect suggest(Season { ..round_season(units: 500), stairs: stairs_of([(0, 200)]) }) is none
}

test "a glut is cut to the floor itself, though lower would pay" {
  var season = round_season(units: 20_000)
  season.shipment.clearance = 0
  season.stairs = Staircase.of([Step { day: 0, price: 200 }], staircase.Rules {
    floor: 151.25,
    min_days: 7,
  }) else panic("one price over the floor is allowed")

  expect suggest(season)?.change == :move(0, Step { day: 0, price: 151.25 })
}
