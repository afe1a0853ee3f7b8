import ./samples { round_season, slow_season, three_weeks }

test "the expected buyers take in those who return on closed days, and ignore the stock" {
  expect of(slow_season().with_sales(three_weeks)) == Pace { sold: 271, expected: 322 }
  expect of(round_season(units: 5).with_sales(List.filled(21, 0)))
    == Pace { sold: 0, expected: 186 + 114 }
}

test "a new plan doesn't change who was expected" {
  season = slow_season()
  stairs = season.after(:remove(1)) else panic("that cut is still to come")
  expect of(Season { ..season, stairs }) == Pace { sold: 62, expected: 80 }
}

test "the percentage is to the nearest tenth, or a dash" {
  (sold, expected, shown) = each(
    (62, 80, "77.5%"),
    (271, 322, "84.2%"),
    (84, 42, "200%"),
    (0, 42, "0%"),
    (1, 16, "6.3%"),
    (20_000, 1, "2,000,000%"),
    (5, 0, "—"),
    (0, 0, "—"),
  )
  expect Pace { sold, expected }.percentage() == shown
}

test "a week is capped only if it would round to more than 3,000" {
  // Ten were expected, so each week is half as busy again: 2,998.5, just 3,000, or 3,001.5.
  (visitors, scaled, is_capped) = each((1999, 2999, false), (2000, 3000, false), (2001, 3000, true))
  var season = round_season().with_sales([15])
  season.market.traffic[7] = visitors
  found = matched(season) else panic("there's a ratio")
  expect found.season.market.traffic == List.filled(7, 1050) + [scaled]
    and found.is_capped == is_capped
}

test "there's nothing to match if either number is zero, or the shipment has gone" {
  var deserted = round_season().with_sales([5])
  deserted.market.traffic[0] = 0
  expect matched(deserted) is none and matched(round_season().with_sales([0])) is none
  expect matched(round_season(units: 5).with_sales([5])) is none
  expect matched(round_season(units: 6).with_sales([5])) is not none
}
