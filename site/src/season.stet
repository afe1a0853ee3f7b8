// A season, and what its closed days lock.
must not panic

import json { Json }
import ./calendar { Day }
import ./closed_days { ClosedDay }
import ./money { Price, Usd }
import ./shoppers { Count, Market, Outlook, Waiting }
import ./staircase { Change, Rules, Staircase, Step }

part proofs/season

pub type Units = Int where 1 <= it <= 20_000
pub type UnitValue = Usd where 0 <= it <= money.highest_price

// Every unit is paid for at `cost`, and each that's left at New Year fetches `clearance`.
pub data Shipment { units: Units, cost: UnitValue, clearance: UnitValue }

// All that the planner chooses, and the days that have gone. No season anywhere gives a closed day
// another price than it closed at, or has sold more than its shipment.
pub data Season {
  shipment: Shipment,
  market: Market,
  stairs: Staircase,
  closed: List<ClosedDay> = [],
} where closed_days.fit(closed, stairs) and closed.sum(day => day.sold) <= shipment.units

pub Season is Json

// The first open day, which is past the last once the season is over.
pub fn Season.today(self) -> Size { @closed.size }

pub fn Season.is_over(self) -> Bool { @today() == calendar.days }

pub fn Season.sales(self) -> List<Count> { @closed.map(day => day.sold) }

// Closes a day for each of these sales, and reopens any after them.
pub fn Season.with_sales(self, sales: [Count]) -> Season {
  require sales.size <= calendar.days, sales.sum() <= @shipment.units
  claim result.sales() == sales
  claim result.shipment == @shipment and result.market == @market and result.stairs == @stairs

  // A day that stays closed keeps its cut, and one that closes now takes the plan's.
  claim every day in 0..sales.size {
    deepest = @stairs.step_on(min(day + @market.waiting.days, calendar.last_day))
    result.closed[day].awaited
      == if day < @today() {
        @closed[day].awaited
      } else if deepest.day > day {
        some(deepest)
      } else {
        none
      }
  }

  var closed = List<ClosedDay>()
  for day, sold in sales {
    awaited = if @closed.get(day) is some(past) {
      past.awaited
    } else {
      shoppers.cut_in_sight(@stairs, day, @market.waiting.days)
    }

    closed.push(ClosedDay { sold, price: @stairs.step_on(day).price, awaited })
  }

  // allow(slow-guard): there are at most 56 closed days.
  Season { ..self, closed }
}

// Whether this staircase could take the place of the season's.
pub fn Season.allows(self, stairs: Staircase) -> Bool {
  claim result == closed_days.fit(@closed, stairs)
  claim result
    == every day in 0..@today() { stairs.step_on(day).price == @stairs.step_on(day).price }

  // That's just when the steps that began on closed days are as they were, and no other joins them.
  claim result == have_same_past(@stairs, stairs, @today()) by {
    prices_fix_the_steps(@stairs, stairs, @today())
    prices_fix_the_steps(stairs, @stairs, @today())
  }

  closed_days.fit(@closed, stairs)
}

pub spec fn have_same_past(mine: Staircase, other: Staircase, today: Int) -> Bool {
  (every step in mine.steps { step.day >= today or other.steps.has(step) })
    and (every step in other.steps { step.day >= today or mine.steps.has(step) })
}

// Whether a step began on a closed day.
pub fn Season.is_locked(self, step: Step) -> Bool { step.day < @today() }

// The staircase after a change, or none if that would break a rule or change the past.
pub fn Season.after(self, change: Change) -> Staircase? {
  claim if result is some(stairs) { @stairs.after(change) == stairs and @allows(stairs) }
  claim if @stairs.after(change) is some(stairs) and @allows(stairs) { result == stairs }

  stairs = try @stairs.after(change)
  if @allows(stairs) { stairs } else { none }
}

// The staircase fitted to new rules, or none if that would change a closed day's price.
pub fn Season.under(self, rules: Rules) -> Staircase? {
  spec steps = @stairs.steps
  claim if result is some(stairs) { stairs == @stairs.under(rules) and @allows(stairs) }
  claim (result is none) == not @allows(@stairs.under(rules))

  // They're refused just if a step that began on a closed day breaks them.
  claim (result is none) == any i in 0..steps.size {
    steps[i].day < @today()
      and (steps[i].price < rules.floor
        or (i > 0 and steps[i].day - steps[i - 1].day < rules.min_days))
  }

  stairs = @stairs.under(rules)
  proof rules_that_are_kept_move_nothing(@stairs, rules, @today())
  if @allows(stairs) { stairs } else { none }
}

// Prices only fall, so the last closed day's is the lowest that can't be lifted.
pub fn Season.highest_floor(self) -> Price {
  claim every past in @closed { result <= past.price }
  claim if @closed.is_empty() {
    result == money.highest_price
  } else {
    @closed.any(past => past.price == result)
  }

  @closed.last()?.price else money.highest_price
}

// The days and the prices that a step could have between its neighbors. A locked one has just its
// own, and any other keeps to open days.
pub spec fn Season.has_room_on(self, index: Size, day: Day) -> Bool {
  require index < @stairs.steps.size

  own = @stairs.steps[index].day
  @stairs.has_room_on(index, day) and if own < @today() { day == own } else { day >= @today() }
}

pub spec fn Season.has_room_at(self, index: Size, price: Price) -> Bool {
  require index < @stairs.steps.size

  own = @stairs.steps[index]
  @stairs.has_room_at(index, price) and (own.day >= @today() or price == own.price)
}

pub fn Season.outlook(self) -> Outlook {
  claim result == @outlook_if(@market.waiting)

  @outlook_if(@market.waiting)
}

// The outlook, if those who first visit on open days waited as `newcomers` says.
pub fn Season.outlook_if(self, newcomers: Waiting) -> Outlook {
  // The forecast and its claims both use this, so it has to say whose parts they get.
  claim result.market == @market and result.stairs == @stairs and result.closed == @closed
  claim result.newcomers == newcomers

  Outlook(@market, @stairs, @closed, newcomers)
}
