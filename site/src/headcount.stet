// How many shoppers want to buy on each day, as README.md defines it. Nothing here runs. It's what
// `Outlook.crowds` is proved to count, so the two mustn't share any of their working. They both
// use `step_on` and `share_at`, which have claims of their own.
import ./calendar
import ./closed_days { ClosedDay }
import ./demand { whole_share }
import ./shoppers { Market, Waiting, max_traffic }
import ./staircase { Staircase, Step }

part proofs/headcount

// `newcomers` is how those who first visit on an open day wait.
pub spec data Headcount {
  market: Market,
  stairs: Staircase,
  closed: [ClosedDay],
  newcomers: Waiting,
}

// Fractions of a shopper are counted exactly, in parts. A day has a seventh of its week's visitors.
const willing_shopper = 7 * whole_share
const returning_shopper = 100 * willing_shopper

pub spec fn Headcount.weekly_visitors(self, day: Int) -> Int {
  claim 0 <= result <= max_traffic

  @market.traffic.get(day / 7) else 0
}

spec fn Headcount.step(self, day: Int) -> Step { @stairs.step_on(day.clamp(0, calendar.last_day)) }

pub spec fn Headcount.waiting(self, day: Int) -> Waiting {
  if day < @closed.size { @market.waiting } else { @newcomers }
}

// The cut that a closed day remembers, or on an open day the deepest within a shopper's patience.
// If there's none, it's the step that's in force already.
pub spec fn Headcount.awaited(self, day: Int) -> Step {
  if @closed.get(day) is some(past) { return past.awaited else @step(day) }
  @step(day + @newcomers.days)
}

// Whether the price on the awaited cut's day is at or under the one that was awaited.
pub spec fn Headcount.is_price_met(self, day: Int) -> Bool {
  @step(@awaited(day).day).price <= @awaited(day).price
}

spec fn Headcount.share(self, step: Step) -> Int { @market.curve.share_at(step.price) }

// The day's visitors who could pay the day's price.
pub spec fn Headcount.willing_parts(self, day: Int) -> Int {
  claim 0 <= result <= max_traffic * whole_share

  @weekly_visitors(day) * @share(@step(day))
}

// Holdouts are a share of the day's whole willing shoppers, in hundredths.
pub spec fn Headcount.holdout_parts(self, day: Int) -> Int {
  opaque

  claim 0 <= result <= 100 * @willing(day)

  if @awaited(day).day > day { @willing(day) * @waiting(day).hold_out } else { 0 }
}

// Comebacks are a share of the day's visitors who could pay the awaited price, but not the day's.
pub spec fn Headcount.comeback_parts(self, day: Int) -> Int {
  opaque

  claim 0 <= result <= 100 * (@weekly_visitors(day) * whole_share - @willing_parts(day))

  if @awaited(day).day <= day or @awaited(day).price > @step(day).price { return 0 }
  proof demand.cheaper_sells_no_less(@market.curve, @awaited(day).price, @step(day).price)
  @weekly_visitors(day) * (@share(@awaited(day)) - @share(@step(day))) * @waiting(day).come_back
}

// Each of the three kinds has a running total from opening day.
pub spec fn Headcount.willing_parts_before(self, day: Int) -> Int {
  opaque

  claim 0 <= result <= max(day, 0) * max_traffic * whole_share

  range_list(0, day).sum(earlier => @willing_parts(earlier))
}

pub spec fn Headcount.holdout_parts_before(self, day: Int) -> Int {
  opaque

  claim result >= 0

  range_list(0, day).sum(earlier => @holdout_parts(earlier))
}

pub spec fn Headcount.comeback_parts_before(self, day: Int) -> Int {
  opaque

  claim 0 <= result <= max(day, 0) * 100 * max_traffic * whole_share

  range_list(0, day).sum(earlier => @comeback_parts(earlier))
}

// A day gets the whole shoppers by which the running total, rounded down, grows on that day.
pub spec fn Headcount.willing(self, day: Int) -> Int {
  opaque

  claim result >= 0

  @willing_parts_before(day + 1) / willing_shopper - @willing_parts_before(day) / willing_shopper
}

pub spec fn Headcount.holdouts(self, day: Int) -> Int {
  opaque

  claim 0 <= result <= @willing(day)

  @holdout_parts_before(day + 1) / 100 - @holdout_parts_before(day) / 100
}

pub spec fn Headcount.comebacks(self, day: Int) -> Int {
  opaque

  claim result >= 0

  @comeback_parts_before(day + 1) / returning_shopper
    - @comeback_parts_before(day) / returning_shopper
}

// Those who began to wait on the days before `until`, and return on the day `due`.
pub spec fn Headcount.holdouts_due(self, due: Int, until: Int) -> Int {
  range_list(0, until).sum(day => if @awaited(day).day == due { @holdouts(day) } else { 0 })
}

// Those who'd come back vanish if they find a higher price than they waited for.
pub spec fn Headcount.comebacks_due(self, due: Int, until: Int) -> Int {
  range_list(0, until)
    .sum(day => if @awaited(day).day == due and @is_price_met(day) { @comebacks(day) } else { 0 })
}

// Everyone who's at the shelf on a day.
pub spec fn Headcount.buyers(self, day: Int) -> Int {
  opaque

  @willing(day)
    - @holdouts(day)
    + @holdouts_due(day, calendar.days)
    + @comebacks_due(day, calendar.days)
}

pub spec fn Headcount.buyers_before(self, day: Int) -> Int {
  opaque

  range_list(0, day).sum(earlier => @buyers(earlier))
}

// The store's visitors so far, in sevenths.
pub spec fn Headcount.visitors_before(self, day: Int) -> Int {
  range_list(0, day).sum(earlier => @weekly_visitors(earlier))
}
