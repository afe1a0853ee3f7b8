// Moves all the planned cuts a day earlier or later, together.
must not panic

import ./calendar
import ./season { Season }
import ./staircase { Staircase, Step }

pub table Direction | days: Int {
  earlier           | -1
  later             | 1
}

// Each index is that of the cut that can't go.
pub type Obstacle = no_cut | new_year(index: Size) | closed_day(index: Size) | min_days(index: Size)

pub fn shifted(season: Season, direction: Direction) -> Season fails Obstacle {
  steps = season.stairs.steps
  first = steps.find_where(step => step.day >= max(season.today(), 1)) else fail Obstacle.no_cut
  last = steps.size - 1

  // The gaps between the cuts that move don't change, so only the first or the last can be stopped.
  first_day = steps[first].day + direction.days
  if first_day < season.today() { fail Obstacle.closed_day(first) }
  if first_day - steps[first - 1].day < season.stairs.rules.min_days {
    fail Obstacle.min_days(first)
  }

  if steps[last].day + direction.days > calendar.last_day { fail Obstacle.new_year(last) }

  var moved = copy steps
  for index in first..steps.size { moved[index].day += direction.days }
  stairs = Staircase.of(moved, season.stairs.rules) else panic("no gap is under the minimum")

  // allow(slow-guard): there are at most 56 closed days.
  Season { ..season, stairs }
}
