// What a step would gain in each place that it could be moved to.
must not panic

import ./advice
import ./forecasting { Margin }
import ./grips
import ./ladder
import ./money { Usd }
import ./season { Season, moves_where_there_is_room }
import ./staircase { Step }

pub const shades = 5
const shade_thresholds = [40, 70, 88, 97]

// A place that gains nothing has shade 0, and those nearest the best gain have the darkest.
pub data Prospect { step: Step, shade: Int }

// Gains are measured from `baseline`, since a cut that's being added has to beat not adding it.
pub fn for_step(season: Season, index: Size, baseline: Margin) -> List<Prospect> {
  require index < season.stairs.steps.size

  // Each place is between the step's neighbors, and is shaded just if it beats the baseline.
  claim every place in result {
    season.after(:move(index, place.step)) is some(moved)
      and moved.steps == season.stairs.steps.with_item_at(index, place.step)
      and (place.shade > 0) == (advice.margin_with(season, moved) > baseline)
  }

  // The places are each of the step's open days at each of its open prices.
  claim result.map(place => place.step) == open_places(season, index)

  places = open_places(season, index)
  prove every step in places {
    season.after(:move(index, step)) is some(moved)
      and moved.steps == season.stairs.steps.with_item_at(index, step)
  } by {
    staircase.moves_in_place(season.stairs, index, step)
    moves_where_there_is_room(season, index, step)
  }

  gains = places.map(step => {
    moved = season.after(:move(index, step)) else panic("this place is open")
    advice.margin_with(season, moved) - baseline
  })

  best = gains.max() else 0
  List.filled_by(places.size, i => Prospect { step: places[i], shade: shade(gains[i], best) })
}

fn open_places(season: Season, index: Size) -> List<Step> {
  require index < season.stairs.steps.size
  claim every step: Step {
    result.has(step)
      == (season.has_room_on(index, step.day)
        and season.has_room_at(index, step.price)
        and ladder.prices_for(season.stairs).has(step.price))
  }

  prices = grips.prices_open_to(season, index)
  grips.days_open_to(season, index).flat_map(day => prices.map(price => Step { day, price }))
}

// Many places gain nearly as much as the best, so the shades are closest together at the top.
fn shade(gain: Usd, best: Usd) -> Int {
  proved require -8_000_000 <= gain <= best <= 8_000_000

  if gain <= 0 { return 0 }
  1 + shade_thresholds.count(percent => gain * 100 >= best * percent)
}

expect shade(-5, 0) == 0 and shade(0, 100) == 0 and shade(0.01, 100) == 1
expect shade(96.99, 100) == 4 and shade(97, 100) == shades
