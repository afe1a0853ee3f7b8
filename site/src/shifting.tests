import ./samples { OpenedParts, season_of, stairs_of }

test "cuts that are just the minimum of a week apart move together, at their exact prices" {
  season = season_of([(0, 200), (20, 142.50), (27, 80.01)])
  expect shifted(season, :earlier) == season_of([(0, 200), (19, 142.50), (26, 80.01)])
  expect shifted(season, :later) == season_of([(0, 200), (21, 142.50), (28, 80.01)])
}

test "the opening price isn't a cut, and a locked cut isn't a planned one" {
  direction = each(Direction.earlier, Direction.later)
  expect shifted(season_of([(0, 200)]), direction) fails Obstacle.no_cut
  expect shifted(season_of([(0, 200), (20, 160)], today: 21), direction) fails Obstacle.no_cut
  expect shifted(season_of([(0, 200), (55, 160)], today: 56), direction) fails Obstacle.no_cut
}

test "the last cut may reach Dec 31, but not pass it" {
  at_the_end = shifted(season_of([(0, 200), (20, 160), (54, 120)]), :later)
  expect at_the_end == season_of([(0, 200), (21, 160), (55, 120)])
  expect shifted(at_the_end, :later) fails Obstacle.new_year(2)
}

test "the first cut keeps the minimum days from opening day" {
  soonest = shifted(season_of([(0, 200), (8, 160), (40, 120)]), :earlier)
  expect soonest == season_of([(0, 200), (7, 160), (39, 120)])
  expect shifted(soonest, :earlier) fails Obstacle.min_days(1)
}

test "a locked cut stays, and the next keeps the minimum days from it" {
  soonest = shifted(season_of([(0, 200), (20, 160), (28, 120), (50, 90)], today: 21), :earlier)
  expect soonest.stairs == stairs_of([(0, 200), (20, 160), (27, 120), (49, 90)])
  expect shifted(soonest, :earlier) fails Obstacle.min_days(2)
}

test "a cut may come to today and leave it again, but can't go onto a closed day" {
  season = season_of([(0, 200), (21, 160), (40, 120)], today: 20)
  soonest = shifted(season, :earlier)
  expect soonest.stairs == stairs_of([(0, 200), (20, 160), (39, 120)])
  expect shifted(soonest, :earlier) fails Obstacle.closed_day(1)
  expect shifted(soonest, :later) == season
}

// Moves each planned cut as the planner would by hand, beginning with the one that leads the way.
fn by_hand(season: Season, direction: Direction) -> Season? {
  planned = List
    .filled_by(season.stairs.steps.size, index => Size(index))
    .filter(index => index > 0 and not season.is_locked(season.stairs.steps[index]))
  if planned.is_empty() { return none }

  var moved = season
  for index in if direction == :later { planned.reversed() } else { planned } {
    step = season.stairs.steps[index]
    day = try calendar.Day.of(if direction == :later { step.day + 1 } else { step.day - 1 })
    moved = Season { ..moved, stairs: try moved.after(:move(index, Step { ..step, day })) }
  }

  moved
}

test "each press until one is refused does what moving the cuts by hand does" (
  parts: OpenedParts,
  direction: Direction,
) {
  var season = parts.build()
  while by_hand(season, direction) is some(expected) {
    expect shifted(season, direction) == expected
    season = expected
  }

  expect shifted(season, direction) fails _
}
