// Chooses where a new cut goes.
must not panic

import ./calendar { Day }
import ./frame { Point }
import ./ladder
import ./staircase { Staircase, Step }

// A step that the rules allow to be added, and the index that it would get.
pub data NewCut { index: Size, step: Step }

spec fn NewCut.fits(self, stairs: Staircase) -> Bool {
  1 <= @index <= stairs.steps.size and stairs.after(:add(@index, @step)) is not none
}

fn allowed(stairs: Staircase, step: Step) -> NewCut? {
  index = stairs.index_on(step.day) + 1
  _ = try stairs.after(:add(index, step))
  NewCut { index, step }
}

// The cut at a point of the price chart, snapped to a day and to the ladder.
pub fn at(stairs: Staircase, point: Point) -> NewCut? {
  claim if result is some(cut) { cut.fits(stairs) }

  day = point.x.round().to_int_clamped(0, calendar.last_day)
  price = try ladder.prices_for(stairs).min_by(it => (F64(it.units) - point.y).abs())
  allowed(stairs, Step { day, price })
}

// A cut that splits the longest step that has room for one.
pub fn anywhere(stairs: Staircase) -> NewCut? {
  claim if result is some(cut) { cut.fits(stairs) }

  cuts = List.filled_by(stairs.steps.size, index => halfway_down(stairs, index))
  cuts
    .filter_map(cut => cut)
    .max_by(cut => stairs.end_of(cut.index - 1) - stairs.steps[cut.index - 1].day)
}

fn halfway_down(stairs: Staircase, index: Size) -> NewCut? {
  proved require index < stairs.steps.size
  claim if result is some(cut) { cut.fits(stairs) }

  step = stairs.steps[index]
  middle = (step.day + stairs.end_of(index)) / 2
  day = try Day.of(max(middle, step.day + stairs.rules.min_days))
  if day >= stairs.end_of(index) { return none }

  below = stairs.steps.get(index + 1)?.price else stairs.rules.floor
  halfway = (step.price + below).units / 2
  ladder.prices_for(stairs)
    .filter_map(price => allowed(stairs, Step { day, price }))
    .min_by(cut => (cut.step.price.units - halfway).abs())
}
