// Moves all the planned cuts a day earlier or later, together.
must not panic

import ./calendar
import ./season { Season }
import ./staircase { Staircase, Step }

pub table Direction | days: Int {
  earlier           | -1
  later             | 1
}

// Each index is that of the cut that can't go.
pub type Obstacle = no_cut | new_year(index: Size) | closed_day(index: Size) | min_days(index: Size)

// A planned cut is any step but the opening price that didn't begin on a closed day.
spec fn is_planned(season: Season, index: Int) -> Bool {
  1 <= index < season.stairs.steps.size and season.stairs.steps[index].day >= season.closed.size
}

// The day that a press asks a step to have.
spec fn day_after(season: Season, index: Int, direction: Direction) -> Int {
  require 0 <= index < season.stairs.steps.size

  day = season.stairs.steps[index].day
  if not is_planned(season, index) { day } else if direction == :later { day + 1 } else { day - 1 }
}

spec fn Obstacle.stops(self, season: Season, direction: Direction) -> Bool {
  match self {
    :no_cut => not any i in 0..season.stairs.steps.size { is_planned(season, i) }
    :new_year(i) => is_planned(season, i) and day_after(season, i, direction) > calendar.last_day
    :closed_day(i) => is_planned(season, i) and day_after(season, i, direction) < season.closed.size
    :min_days(i) => is_planned(season, i)
      and not is_planned(season, i - 1)
      and day_after(season, i, direction) - season.stairs.steps[i - 1].day
        < season.stairs.rules.min_days
  }
}

pub fn shifted(season: Season, direction: Direction) -> Season fails Obstacle {
  spec before = season.stairs.steps

  // Every planned cut goes exactly one day, and nothing else changes.
  claim if succeeds {
    after = result.stairs.steps
    result == Season { ..season, stairs: result.stairs }
      and result.stairs.rules == season.stairs.rules
      and after.size == before.size
      and (every i in 0..before.size { after[i].price == before[i].price })
      and (every i in 0..before.size { after[i].day == day_after(season, i, direction) })
  }

  // A press is refused just if something stops it, and then that's the reason that's given.
  claim if fails obstacle { obstacle.stops(season, direction) }
  claim if succeeds {
    every obstacle: Obstacle { not obstacle.stops(season, direction) }
  }

  // No press rewrites the past, or leaves a step to undo that did nothing.
  claim if succeeds { season.allows(result.stairs) and result != season }

  steps = season.stairs.steps
  first =
    steps.find_where(step => step.day > 0 and not season.is_locked(step)) else fail Obstacle.no_cut
  last = steps.size - 1

  // The gaps between the cuts that move don't change, so only the first or the last can be stopped.
  first_day = steps[first].day + direction.days
  if first_day < season.today() { fail Obstacle.closed_day(first) }
  if first_day - steps[first - 1].day < season.stairs.rules.min_days {
    fail Obstacle.min_days(first)
  }

  if steps[last].day + direction.days > calendar.last_day { fail Obstacle.new_year(last) }

  var moved = copy steps
  for index in first..steps.size { moved[index].day += direction.days }
  stairs = Staircase.of(moved, season.stairs.rules) else panic("no gap is under the minimum")

  // allow(slow-guard): there are at most 56 closed days.
  Season { ..season, stairs }
}

pub proof fn the_other_button_goes_back(season: Season, direction: Direction, other: Direction) {
  require other != direction, shifted(season, direction) succeeds

  spec moved = shifted(season, direction)
  claim shifted(moved, other) succeeds and shifted(moved, other) == season
}
