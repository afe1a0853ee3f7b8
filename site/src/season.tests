import ./forecasting { margin_of }
import ./samples { replanned, round_season, slow_season }

test "a day remembers the cut that its visitors could see as it closed" {
  awaited = slow_season().closed.map(day => day.awaited?.day)
  expect awaited[7] is none and awaited[8] == 18 and awaited[13] == 18
}

test "a correction keeps a day's cut, and reopening the day forgets it" {
  season = replanned([(0, 200), (22, 150)])
  corrected = season.with_sales(List.filled(18, 3))
  expect corrected.closed[16].awaited == Step { day: 20, price: 160 }
  expect corrected.closed[17].awaited == Step { day: 22, price: 150 }
  again = season.with_sales(List.filled(16, 3)).with_sales(List.filled(17, 3))
  expect again.closed[15].awaited?.day == 20 and again.closed[16].awaited?.day == 22
}

test "reopening every day gives back the season as it was" {
  expect margin_of(slow_season()) == 93_619 and margin_of(slow_season().with_sales([])) == 94_969
}

test "a step that began on a closed day can't be changed, and no other can go there, but today is open" {
  season = round_season().with_sales(List.filled(30, 10))
  steps = season.stairs.steps
  expect season.is_locked(steps[1]) and not season.is_locked(steps[2])
  expect season.after(:move(0, Step { day: 0, price: 190 })) is none
  expect season.after(:move(1, Step { day: 31, price: 160 })) is none
  expect season.after(:remove(1)) is none and season.after(:remove(2)) is not none
  expect season.after(:add(2, Step { day: 29, price: 150 })) is none
  expect season.after(:add(2, Step { day: 30, price: 150 })) is not none
  expect season.after(:move(2, Step { day: 29, price: 120 })) is none
  expect season.after(:move(2, Step { day: 30, price: 120 })) is not none
  expect not round_season().with_sales(List.filled(20, 10)).is_locked(steps[1])
}
