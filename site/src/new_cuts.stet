// Chooses where a new cut goes.
must not panic

import ./calendar { Day }
import ./frame { Point }
import ./ladder
import ./season { Season }
import ./staircase { Step }

// A step that the rules allow to be added on an open day, and the index that it would get.
pub data NewCut { index: Size, step: Step }

spec fn NewCut.fits(self, season: Season) -> Bool {
  1 <= @index <= season.stairs.steps.size and season.after(:add(@index, @step)) is not none
}

fn allowed(season: Season, step: Step) -> NewCut? {
  index = season.stairs.index_on(step.day) + 1
  _ = try season.after(:add(index, step))
  NewCut { index, step }
}

// The cut at a point of the price chart, snapped to a day and to the ladder.
pub fn at(season: Season, point: Point) -> NewCut? {
  claim if result is some(cut) { cut.fits(season) }

  day = point.x.round().to_int_clamped(0, calendar.last_day)
  price = try ladder.prices_for(season.stairs).min_by(it => (F64(it.units) - point.y).abs())
  allowed(season, Step { day, price })
}

// A cut that splits the step with the most open days, of those that have room for one.
pub fn anywhere(season: Season) -> NewCut? {
  claim if result is some(cut) { cut.fits(season) }

  stairs = season.stairs
  cuts = List.filled_by(stairs.steps.size, index => halfway_down(season, index))
  cuts
    .filter_map(cut => cut)
    .max_by(
      cut => stairs.end_of(cut.index - 1) - max(stairs.steps[cut.index - 1].day, season.today())
    )
}

fn halfway_down(season: Season, index: Size) -> NewCut? {
  proved require index < season.stairs.steps.size
  claim if result is some(cut) { cut.fits(season) }

  stairs = season.stairs
  step = stairs.steps[index]
  middle = (step.day + stairs.end_of(index)) / 2
  earliest = max(step.day + stairs.rules.min_days, season.today())
  day = try Day.of(max(middle, earliest))
  if day >= stairs.end_of(index) { return none }

  below = stairs.steps.get(index + 1)?.price else stairs.rules.floor
  halfway = (step.price + below).units / 2
  ladder.prices_for(stairs)
    .filter_map(price => allowed(season, Step { day, price }))
    .min_by(cut => (cut.step.price.units - halfway).abs())
}
