import ./forecasting { forecast_of }
import ./samples { OpenedParts, SeasonParts, round_season, stairs_of }

fn step_after(index: Size, right: Int = 0, up: Int = 0) -> Step {
  nudged(round_season(), :corner(index), Notches { right, up }).stairs.steps[index]
}

test "a step moves by days, and its price snaps to the ladder" {
  expect step_after(1, right: 3, up: -2) == Step { day: 23, price: 154.99 }
  expect step_after(1, up: 1) == Step { day: 20, price: 164.99 }
}

test "a price that's off the ladder is kept while only the day moves" {
  expect step_after(1, right: -1) == Step { day: 19, price: 160 }
}

test "a step stops at its neighbors, the floor and the ends of the season" {
  expect step_after(1, right: 99, up: -99) == Step { day: 33, price: 124.99 }
  expect step_after(1, right: -99, up: 99) == Step { day: 7, price: 199.99 }
  expect step_after(2, right: 99, up: -99) == Step { day: 55, price: 80 }
  expect step_after(0, right: 5, up: 5) == Step { day: 0, price: 200 }
}

test "a rising floor lifts the steps that it meets" {
  stairs = nudged(round_season(), :floor, Notches { up: 10 }).stairs
  expect stairs.rules.floor == 130
  expect stairs.steps == stairs_of([(0, 200), (20, 160), (40, 130)]).steps
  expect nudged(round_season(), :floor, Notches { up: -99 }).stairs.rules.floor == 40
}

test "traffic and shares stay on their charts" {
  expect nudged(round_season(), :week(2), Notches { up: 4 }).market.traffic[1..4] == [700, 800, 700]
  expect nudged(round_season(), :week(2), Notches { up: -99 }).market.traffic[2] == 0
  expect nudged(round_season(), :week(2), Notches { up: 999 }).market.traffic[2] == 3000
  expect nudged(round_season(), :knot(0), Notches { right: 99 }).market.curve.percents[0] == 100
}

test "a tread ignores sideways movement, and a riser ignores height" {
  expect Grip.corner(1).notches(2.6, -740.0) == Notches { right: 3, up: -1 }
  expect Grip.tread(1).notches(2.6, -740.0) == Notches { up: -1 }
  expect Grip.riser(1).notches(2.6, -740.0) == Notches { right: 3 }
}

test "moving a step leaves the rest of the season alone" (parts: SeasonParts, right: i8, up: i8) {
  season = parts.build()
  for index in 0..season.stairs.steps.size {
    expect nudged(season, :corner(index), Notches {}) == season
    moved = nudged(season, :corner(index), Notches { right, up })
    restored = moved.stairs.after(:move(index, season.stairs.steps[index]))
    expect restored == season.stairs and moved.market == season.market
  }
}

test "a locked step stays put, and an open one stops at today" {
  season = round_season().with_sales(List.filled(30, 10))
  expect nudged(season, :corner(1), Notches { right: 12, up: 2 }) == season
  expect nudged(season, :tread(0), Notches { up: -1 }) == season
  expect nudged(season, :corner(2), Notches { right: -99, up: 1 }).stairs.steps[2]
    == Step { day: 30, price: 124.99 }
}

test "no step's move changes a closed day" (parts: OpenedParts, right: i8, up: i8) {
  season = parts.build()
  for index in 0..season.stairs.steps.size {
    moved = nudged(season, :corner(index), Notches { right, up })
    expect forecast_of(moved).days[..season.today()] == forecast_of(season).days[..season.today()]
  }
}

test "the floor's line stops at the last closed day's price" {
  (today, floor) = each((0, Price(200)), (20, Price(200)), (21, Price(160)), (56, Price(120)))
  season = round_season().with_sales(List.filled(today, 0))
  expect nudged(season, :floor, Notches { up: 99 }).stairs.rules.floor == floor
}
