import ./samples { OpenedParts, StairsParts, round_season, season_of }

test "a point snaps to a day and a rung, if a cut is allowed there" {
  expect at(round_season(), Point { x: 29.6, y: 14100.0 })
    == NewCut { index: 2, step: Step { day: 30, price: 139.99 } }
  expect at(round_season(), Point { x: 26.0, y: 14100.0 }) is none
  expect at(round_season(), Point { x: 30.0, y: 17000.0 }) is none
}

test "a point on today offers a cut, and one on a closed day doesn't" {
  season = round_season().with_sales(List.filled(30, 0))
  expect at(season, Point { x: 30.0, y: 14100.0 })?.step == Step { day: 30, price: 139.99 }
  expect at(season, Point { x: 29.0, y: 14100.0 }) is none
}

test "without a point, the longest step is split" {
  expect anywhere(season_of([(0, 200), (16, 160), (40, 120)]))
    == NewCut { index: 2, step: Step { day: 28, price: 139.99 } }
  expect anywhere(season_of([(0, 80)])) is none
}

test "only a step's open days count toward its length, and it's split no sooner than today" {
  (today, day) = each((22, 22), (26, 48), (55, 55))
  season = season_of([(0, 200), (40, 120)], today: today)
  expect anywhere(season)?.step.day == day
}

fn has_room(season: Season) -> Bool {
  prices = ladder.prices_for(season.stairs)
  for day in 0..calendar.days {
    if prices.any(price => allowed(season, Step { day, price }) is not none) { return true }
  }

  false
}

test "a cut is found whenever the ladder has room for one" (parts: StairsParts) {
  season = parts.in_round_season()
  expect (anywhere(season) is not none) == has_room(season)
}

test "a cut is found whenever an open day has room for one" (parts: OpenedParts) {
  expect (anywhere(parts.build()) is not none) == has_room(parts.build())
}
