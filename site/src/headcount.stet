// How many shoppers want to buy on each day, as README.md defines it. Nothing here runs. It's what
// `shoppers.crowds` is proved to count, so the two mustn't share any of their working. They both
// use `step_on` and `share_at`, which have claims of their own.
import ./calendar
import ./demand { whole_share }
import ./shoppers { Market, max_traffic }
import ./staircase { Staircase, Step }

part proofs/headcount

pub spec data Headcount { market: Market, stairs: Staircase }

// Fractions of a shopper are counted exactly, in parts. A day has a seventh of its week's visitors.
const willing_shopper = 7 * whole_share
const returning_shopper = 100 * willing_shopper

pub spec fn Headcount.weekly_visitors(self, day: Int) -> Int {
  claim 0 <= result <= max_traffic

  @market.traffic.get(day / 7) else 0
}

spec fn Headcount.step(self, day: Int) -> Step { @stairs.step_on(day.clamp(0, calendar.last_day)) }

// The deepest cut within a shopper's patience, or else the step that's in force already.
pub spec fn Headcount.awaited(self, day: Int) -> Step { @step(day + @market.waiting.days) }

spec fn Headcount.share(self, step: Step) -> Int { @market.curve.share_at(step.price) }

// The day's visitors who could pay the day's price.
pub spec fn Headcount.willing_parts(self, day: Int) -> Int {
  claim 0 <= result <= max_traffic * whole_share

  @weekly_visitors(day) * @share(@step(day))
}

// Holdouts are a share of the day's whole willing shoppers, in hundredths.
pub spec fn Headcount.holdout_parts(self, day: Int) -> Int {
  opaque

  claim 0 <= result <= 100 * @willing(day)

  if @awaited(day).day > day { @willing(day) * @market.waiting.hold_out } else { 0 }
}

// Comebacks are a share of the day's visitors who could pay the awaited price, but not the day's.
pub spec fn Headcount.comeback_parts(self, day: Int) -> Int {
  opaque

  claim 0 <= result <= 100 * (@weekly_visitors(day) * whole_share - @willing_parts(day))

  if @awaited(day).day <= day { return 0 }
  proof demand.cheaper_sells_no_less(@market.curve, @awaited(day).price, @step(day).price)
  @weekly_visitors(day) * (@share(@awaited(day)) - @share(@step(day))) * @market.waiting.come_back
}

// Each of the three kinds has a running total from opening day.
pub spec fn Headcount.willing_parts_before(self, day: Int) -> Int {
  opaque

  claim 0 <= result <= max(day, 0) * max_traffic * whole_share

  range_list(0, day).sum(earlier => @willing_parts(earlier))
}

pub spec fn Headcount.holdout_parts_before(self, day: Int) -> Int {
  opaque

  claim result >= 0

  range_list(0, day).sum(earlier => @holdout_parts(earlier))
}

pub spec fn Headcount.comeback_parts_before(self, day: Int) -> Int {
  opaque

  claim 0 <= result <= max(day, 0) * 100 * max_traffic * whole_share

  range_list(0, day).sum(earlier => @comeback_parts(earlier))
}

// A day gets the whole shoppers by which the running total, rounded down, grows on that day.
pub spec fn Headcount.willing(self, day: Int) -> Int {
  opaque

  claim result >= 0

  @willing_parts_before(day + 1) / willing_shopper - @willing_parts_before(day) / willing_shopper
}

pub spec fn Headcount.holdouts(self, day: Int) -> Int {
  opaque

  claim 0 <= result <= @willing(day)

  @holdout_parts_before(day + 1) / 100 - @holdout_parts_before(day) / 100
}

pub spec fn Headcount.comebacks(self, day: Int) -> Int {
  opaque

  claim result >= 0

  @comeback_parts_before(day + 1) / returning_shopper
    - @comeback_parts_before(day) / returning_shopper
}

// Those who began to wait on the days before `until`, and return on the day `due`.
pub spec fn Headcount.holdouts_due(self, due: Int, until: Int) -> Int {
  range_list(0, until).sum(day => if @awaited(day).day == due { @holdouts(day) } else { 0 })
}

pub spec fn Headcount.comebacks_due(self, due: Int, until: Int) -> Int {
  range_list(0, until).sum(day => if @awaited(day).day == due { @comebacks(day) } else { 0 })
}

// Everyone who's at the shelf on a day.
pub spec fn Headcount.buyers(self, day: Int) -> Int {
  opaque

  @willing(day)
    - @holdouts(day)
    + @holdouts_due(day, calendar.days)
    + @comebacks_due(day, calendar.days)
}

pub spec fn Headcount.buyers_before(self, day: Int) -> Int {
  opaque

  range_list(0, day).sum(earlier => @buyers(earlier))
}

// The store's visitors so far, in sevenths.
pub spec fn Headcount.visitors_before(self, day: Int) -> Int {
  range_list(0, day).sum(earlier => @weekly_visitors(earlier))
}
