import ./samples { SeasonParts, round_season }

test "each step has its own line, even one that comes after the stock has gone" {
  expect lines(forecast_of(round_season(units: 500))) == [
    Line { price: 200, units: 186, waited: 0, revenue: 37_200 },
    Line { price: 160, units: 314, waited: 84, revenue: 50_240 },
    Line { price: 120, units: 0, waited: 0, revenue: 0 },
  ]
}

test "the lines are the staircase's steps, in order" (parts: SeasonParts) {
  season = parts.build()
  expect lines(forecast_of(season)).map(line => line.price)
    == season.stairs.steps.map(step => step.price)
}
