// The things on the charts that can be moved, and what moving them does to the season. A drag and
// an arrow key both come down to a number of notches, so they can't disagree.
must not panic

import ./calendar { Day, Week }
import ./demand { Knot }
import ./ladder
import ./money { Price, Usd }
import ./season { Season, moves_where_there_is_room }
import ./shoppers
import ./staircase { Rules, Staircase, Step }

part proofs/grips

pub const traffic_notch = 25

// A step's corner moves both ways. Its tread changes only the price, and its riser only the day.
pub type Grip = corner(Size) | tread(Size) | riser(Size) | floor | week(Week) | knot(Knot)

pub fn Grip.step(self) -> Size? {
  match self {
    :corner(index) | :tread(index) | :riser(index) => index
    else => none
  }
}

pub type Chart = prices | demand | traffic

pub fn Grip.chart(self) -> Chart {
  match self {
    :corner(_) | :tread(_) | :riser(_) | :floor => :prices
    :knot(_) => :demand
    :week(_) => :traffic
  }
}

// A step's grips come and go with it, and the others are always there.
pub fn Grip.exists_in(self, season: Season) -> Bool {
  if @step() is some(index) { index < season.stairs.steps.size } else { true }
}

// A thousand notches is past the edge of every chart.
const most_notches = 1000

pub type NotchCount = Int where -most_notches <= it <= most_notches
pub data Notches { right: NotchCount = 0, up: NotchCount = 0 }

// How many notches a drag has covered, given its length in the units of the grip's chart.
pub fn Grip.notches(self, x: F64, y: F64) -> Notches {
  rungs = nearest(y / F64(ladder.spacing.units))
  match self {
    :corner(_) => Notches { right: nearest(x), up: rungs }
    :riser(_) | :knot(_) => Notches { right: nearest(x) }
    :tread(_) | :floor => Notches { up: rungs }
    :week(_) => Notches { up: nearest(y / F64(traffic_notch)) }
  }
}

fn nearest(notches: F64) -> NotchCount {
  notches.round().to_int_clamped(-most_notches, most_notches)
}

// Moves a grip as far toward its goal as the rules allow.
// allow(slow-guard): there are at most 56 closed days.
pub fn nudged(season: Season, grip: Grip, by: Notches) -> Season {
  require grip.exists_in(season)

  // A grip on the price chart leaves the market alone, and any other leaves the staircase alone.
  claim result.closed == season.closed
  claim result.shipment == season.shipment and result.market.waiting == season.market.waiting
  claim if grip is :week(_) | :knot(_) {
    result.stairs == season.stairs
  } else {
    result.market == season.market
  }

  claim if grip.step() is some(index) { result.stairs == with_step_nudged(season, index, by) }

  // A week's dot changes only that week, and a knot leaves the traffic alone.
  claim if grip is :week(week) {
    result.market.curve == season.market.curve
      and result.market.traffic
        == season.market.traffic.with_item_at(week, result.market.traffic[week])
  }

  claim if grip is :knot(_) { result.market.traffic == season.market.traffic }

  // Only the floor's own grip changes a rule, and it goes as far as it's sent, within the chart
  // and no higher than a closed day's price.
  spec floor_goal = season.stairs.rules.floor + ladder.spacing * (by.right + by.up)
  claim result.stairs.rules.min_days == season.stairs.rules.min_days
  claim if grip is :floor {
    result.stairs.rules.floor == max(money.lowest_price, min(floor_goal, season.highest_floor()))
      and result.stairs == season.stairs.under(result.stairs.rules)
  } else {
    result.stairs.rules == season.stairs.rules
  }

  var moved = copy season

  // A grip that moves along one line takes either pair of arrow keys.
  more = by.right + by.up
  match grip {
    :corner(index) | :tread(index) | :riser(index) => {
      moved.stairs = with_step_nudged(season, index, by)
    }
    :floor => moved.stairs = with_floor_nudged(season, more)
    :week(week) => {
      visitors = season.market.traffic[week] + more * traffic_notch
      moved.market.traffic[week] = visitors.clamp(0, shoppers.max_traffic)
    }
    :knot(knot) => {
      percent = season.market.curve.percents[knot] + more
      moved.market.curve = season.market.curve.shaped(knot, percent.clamp(0, 100))
    }
  }

  moved
}

// The days and the prices that a step could be moved to. Neither limits the other. They keep it
// between its neighbors, since it would need a new day and a new price at once to pass one.
pub fn days_open_to(season: Season, index: Size) -> List<Day> {
  spec stairs = season.stairs
  require index < season.stairs.steps.size
  claim every day: Day { result.has(day) == season.has_room_on(index, day) } by {
    staircase.passing_takes_both(stairs, index, Step { ..stairs.steps[index], day })
    moves_where_there_is_room(season, index, Step { ..stairs.steps[index], day })
  }

  step = season.stairs.steps[index]
  List
    .filled_by(calendar.days, day => Day(day))
    .filter(day => season.after(:move(index, Step { ..step, day })) is not none)
}

pub fn prices_open_to(season: Season, index: Size) -> List<Price> {
  spec stairs = season.stairs
  require index < season.stairs.steps.size
  claim every price: Price {
    result.has(price) == (ladder.prices_for(stairs).has(price) and season.has_room_at(index, price))
  } by {
    staircase.passing_takes_both(stairs, index, Step { ..stairs.steps[index], price })
    moves_where_there_is_room(season, index, Step { ..stairs.steps[index], price })
  }

  // They run from the cheapest up, and none comes twice.
  claim result.strictly_sorted((a, b) => a < b)

  step = season.stairs.steps[index]
  ladder.prices_for(season.stairs)
    .filter(price => season.after(:move(index, Step { ..step, price })) is not none)
    .sorted()
}

fn with_step_nudged(season: Season, index: Size, by: Notches) -> Staircase {
  proved require index < season.stairs.steps.size
  spec stairs = season.stairs
  spec from = stairs.steps[index]
  spec to = result.steps[index]

  // Only that step moves, and it keeps its place among the others.
  claim result.rules == stairs.rules and result.steps.size == stairs.steps.size
  claim result.steps == stairs.steps.with_item_at(index, to)

  // A locked step stays where it is, and any other stays on open days.
  claim season.allows(result)
  claim if from.day < season.today() { to == from } else { to.day >= season.today() }

  // No open day is nearer to where it was sent.
  claim every day: Day {
    if season.has_room_on(index, day) {
      (to.day - from.day - by.right).abs() <= (day - from.day - by.right).abs()
    }
  }

  // It moves one open price for each notch, or stops at the last.
  spec open_prices = prices_open_to(season, index)
  claim ladder.prices_for(stairs).has(to.price)
  claim every own in 0..open_prices.size {
    if open_prices[own] == from.price {
      to.price == open_prices[max(0, min(own + by.up, open_prices.size - 1))]
    }
  }

  // One notch never passes over a price that's open to the step.
  claim every price in open_prices {
    if by.up.abs() <= 1 {
      not (from.price < price < to.price or to.price < price < from.price)
    }
  }

  // From a rung a notch is $5, and no open price is nearer to where that sends it.
  claim every price in open_prices {
    goal = from.price + ladder.spacing * by.up
    if ladder.rungs.has(from.price) { (to.price - goal).units.abs() <= (price - goal).units.abs() }
  }

  step = season.stairs.steps[index]
  goal_day = step.day + by.right
  day = days_open_to(season, index).min_by(open => (open - goal_day).abs()) else step.day
  prices = prices_open_to(season, index)
  place = prices.find(step.price) else panic("a step's own price is open to it")
  price = prices[(place + by.up).clamp(0, prices.size - 1)]
  proof if ladder.rungs.has(step.price) { counting_is_snapping(prices, place, by.up) }
  proof staircase.moves_in_place(stairs, index, Step { day, price })
  season.after(:move(index, Step { day, price })) else panic("both the day and the price are open")
}

fn with_floor_nudged(season: Season, rungs: Int) -> Staircase {
  proved require rungs.abs() <= 2 * most_notches

  rules = season.stairs.rules
  goal: Usd = rules.floor + ladder.spacing * rungs
  floor = min(max(goal, money.lowest_price), season.highest_floor())
  season.under(Rules { ..rules, floor }) else panic("no closed day's price is under this floor")
}
