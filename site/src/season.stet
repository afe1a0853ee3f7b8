// Plays a season out, a day at a time, and adds up what it earns.
must not panic

import json { Json }
import ./calendar { Day }
import ./closed_days { ClosedDay }
import ./demand { Percent }
import ./headcount { Headcount }
import ./money { Price, Usd }
import ./shoppers { Count, Crowd, Market, Outlook, Waiting }
import ./staircase { Change, Rules, Staircase, Step }

part proofs/season

pub type Units = Int where 1 <= it <= 20_000
pub type UnitValue = Usd where 0 <= it <= money.highest_price

// The largest shipment could at best be had for nothing and sold at $200, and at worst the reverse.
pub type Margin = Usd where -4_000_000 <= it <= 4_000_000

// Every unit is paid for at `cost`, and each that's left at New Year fetches `clearance`.
pub data Shipment { units: Units, cost: UnitValue, clearance: UnitValue }

// All that the planner chooses, and the days that have gone. No season anywhere gives a closed day
// another price than it closed at, or has sold more than its shipment.
pub data Season {
  shipment: Shipment,
  market: Market,
  stairs: Staircase,
  closed: List<ClosedDay> = [],
} where closed_days.fit(closed, stairs) and closed.sum(day => day.sold) <= shipment.units

pub Season is Json

// The first open day, which is past the last once the season is over.
pub fn Season.today(self) -> Size { @closed.size }

pub fn Season.is_over(self) -> Bool { @today() == calendar.days }

pub fn Season.sales(self) -> List<Count> { @closed.map(day => day.sold) }

// Closes a day for each of these sales, and reopens any after them.
pub fn Season.with_sales(self, sales: [Count]) -> Season {
  require sales.size <= calendar.days, sales.sum() <= @shipment.units
  claim result.sales() == sales
  claim result.shipment == @shipment and result.market == @market and result.stairs == @stairs

  // A day that stays closed keeps its cut, and one that closes now takes the plan's.
  claim every day in 0..sales.size {
    deepest = @stairs.step_on(min(day + @market.waiting.days, calendar.last_day))
    result.closed[day].awaited
      == if day < @today() {
        @closed[day].awaited
      } else if deepest.day > day {
        some(deepest)
      } else {
        none
      }
  }

  var closed = List<ClosedDay>()
  for day, sold in sales {
    awaited = if @closed.get(day) is some(past) {
      past.awaited
    } else {
      shoppers.cut_in_sight(@stairs, day, @market.waiting.days)
    }

    closed.push(ClosedDay { sold, price: @stairs.step_on(day).price, awaited })
  }

  // allow(slow-guard): there are at most 56 closed days.
  Season { ..self, closed }
}

// Whether this staircase could take the place of the season's.
pub fn Season.allows(self, stairs: Staircase) -> Bool {
  claim result == closed_days.fit(@closed, stairs)
  claim result
    == every day in 0..@today() { stairs.step_on(day).price == @stairs.step_on(day).price }

  // That's just when the steps that began on closed days are as they were, and no other joins them.
  claim result == have_same_past(@stairs, stairs, @today()) by {
    prices_fix_the_steps(@stairs, stairs, @today())
    prices_fix_the_steps(stairs, @stairs, @today())
  }

  closed_days.fit(@closed, stairs)
}

pub spec fn have_same_past(mine: Staircase, other: Staircase, today: Int) -> Bool {
  (every step in mine.steps { step.day >= today or other.steps.has(step) })
    and (every step in other.steps { step.day >= today or mine.steps.has(step) })
}

pub fn Season.is_locked(self, index: Size) -> Bool {
  require index < @stairs.steps.size

  @stairs.steps[index].day < @today()
}

// The staircase after a change, or none if that would break a rule or change the past.
pub fn Season.after(self, change: Change) -> Staircase? {
  claim if result is some(stairs) { @stairs.after(change) == stairs and @allows(stairs) }
  claim if @stairs.after(change) is some(stairs) and @allows(stairs) { result == stairs }

  stairs = try @stairs.after(change)
  if @allows(stairs) { stairs } else { none }
}

// The staircase fitted to new rules, or none if that would change a closed day's price.
pub fn Season.under(self, rules: Rules) -> Staircase? {
  spec steps = @stairs.steps
  claim if result is some(stairs) { stairs == @stairs.under(rules) and @allows(stairs) }
  claim (result is none) == not @allows(@stairs.under(rules))

  // They're refused just if a step that began on a closed day breaks them.
  claim (result is none) == any i in 0..steps.size {
    steps[i].day < @today()
      and (steps[i].price < rules.floor
        or (i > 0 and steps[i].day - steps[i - 1].day < rules.min_days))
  }

  stairs = @stairs.under(rules)
  proof rules_that_are_kept_move_nothing(@stairs, rules, @today())
  if @allows(stairs) { stairs } else { none }
}

// Prices only fall, so the last closed day's is the lowest that can't be lifted.
pub fn Season.highest_floor(self) -> Price {
  claim every past in @closed { result <= past.price }
  claim if @closed.is_empty() {
    result == money.highest_price
  } else {
    @closed.any(past => past.price == result)
  }

  @closed.last()?.price else money.highest_price
}

// The days and the prices that a step could have between its neighbors. A locked one has just its
// own, and any other keeps to open days.
pub spec fn Season.has_room_on(self, index: Size, day: Day) -> Bool {
  require index < @stairs.steps.size

  own = @stairs.steps[index].day
  @stairs.has_room_on(index, day) and if own < @today() { day == own } else { day >= @today() }
}

pub spec fn Season.has_room_at(self, index: Size, price: Price) -> Bool {
  require index < @stairs.steps.size

  own = @stairs.steps[index]
  @stairs.has_room_at(index, price) and (own.day >= @today() or price == own.price)
}

// A move that keeps a step between its neighbors is allowed just if there's such room for it.
pub proof fn moves_where_there_is_room(season: Season, index: Size, to: Step) {
  require index < season.stairs.steps.size
  claim if season.stairs.has_room_on(index, to.day) and season.stairs.has_room_at(index, to.price) {
    (season.after(:move(index, to)) is not none)
      == (season.has_room_on(index, to.day) and season.has_room_at(index, to.price))
  }

  if season.stairs.has_room_on(index, to.day) and season.stairs.has_room_at(index, to.price) {
    staircase.moves_in_place(season.stairs, index, to)
  }
}

pub fn Season.outlook(self) -> Outlook { @outlook_if(@market.waiting) }

// The outlook, if those who first visit on open days waited as `newcomers` says.
pub fn Season.outlook_if(self, newcomers: Waiting) -> Outlook {
  Outlook(@market, @stairs, @closed, newcomers)
}

// Who wants a unit on each day: those who bought on a closed one, and the market's on an open one.
fn Season.buyers(self, newcomers: Waiting) -> List<Crowd> {
  claim result.size == calendar.days
  claim every day in 0..@today() { result[day] == Crowd { actual: @closed[day].sold } }
  claim every day in @today()..calendar.days { result[day] == @outlook_if(newcomers).crowds()[day] }

  var crowds = @outlook_if(newcomers).crowds()
  for day, past in @closed { crowds[day] = Crowd { actual: past.sold } }
  crowds
}

// `left` is the stock at closing time.
pub data SalesDay { price: Price, wanted: Crowd, sold: Crowd, left: Count }

pub fn SalesDay.units(self) -> Int { @sold.total() }
pub fn SalesDay.revenue(self) -> Usd { @price * @units() }
pub fn SalesDay.turned_away(self) -> Int { @wanted.total() - @units() }

// The days before `today` are actual.
pub data Forecast {
  days: List<SalesDay>,
  today: Size,
  sold: Count,
  left: Count,
  revenue: Usd,
  margin: Margin,
} where days.size == calendar.days

// Those who waited are at the door when it opens, so on the day that stock runs out they're first.
spec fn is_served_in_turn(wanted: Crowd, sold: Crowd) -> Bool {
  sold.actual <= wanted.actual
    and sold.held_out <= wanted.held_out
    and sold.came_back <= wanted.came_back
    and sold.walked_in <= wanted.walked_in
    and (sold.held_out == wanted.held_out or sold.came_back + sold.walked_in == 0)
    and (sold.came_back == wanted.came_back or sold.walked_in == 0)
}

fn serve(wanted: Crowd, stock: Count) -> Crowd {
  claim result.total() == min(wanted.total(), stock)
  claim is_served_in_turn(wanted, result)

  held_out = min(wanted.held_out, stock)
  came_back = min(wanted.came_back, stock - held_out)
  walked_in = min(wanted.walked_in, stock - held_out - came_back)
  actual = min(wanted.actual, stock - held_out - came_back - walked_in)
  Crowd { walked_in, came_back, held_out, actual }
}

pub fn Season.forecast(self) -> Forecast {
  // So it has all of `played`'s claims.
  claim result == @played(@market.waiting)

  @played(@market.waiting)
}

// The season, if those who first visit on open days wait as `newcomers` says.
fn Season.played(self, newcomers: Waiting) -> Forecast {
  spec days = result.days
  spec crowds = @buyers(newcomers)

  // A closed day sells just what was entered, at the price that it closed at, and turns nobody
  // away.
  claim result.today == @closed.size
  claim every i, past in @closed {
    days[i].sold == Crowd { actual: past.sold }
      and days[i].price == past.price
      and days[i].turned_away() == 0
  }

  // Units sold plus units left equal the shipment, at New Year and at the close of every day.
  claim result.sold + result.left == @shipment.units
  claim result.sold == days.sum(day => day.units())
  claim every i in 0..days.size {
    days[..i + 1].sum(day => day.units()) + days[i].left == @shipment.units
  }

  // Revenue is each day's units at the price that the staircase has for that day.
  claim every i in 0..calendar.days { days[i].price == @stairs.step_on(i).price }
  claim result.revenue == days.sum(day => day.price * day.units())
  claim result.margin
    == result.revenue + @shipment.clearance * result.left - @shipment.cost * @shipment.units

  // On open days the buyers are the market's. Holdouts are served first, and then those who came
  // back.
  claim every i in 0..calendar.days { days[i].wanted == crowds[i] }
  claim every day in days { is_served_in_turn(day.wanted, day.sold) }
  claim every i in 0..calendar.days {
    days[i].left == max(@shipment.units - crowds[..i + 1].sum(crowd => crowd.total()), 0)
  }

  claim result.sold == min(crowds.sum(crowd => crowd.total()), @shipment.units)
  claim result.turned_away() == crowds.sum(crowd => crowd.total()) - result.sold

  // Nothing is sold to nobody or under the floor, and nobody is turned away from a stocked shelf.
  claim every day in days { day.turned_away() >= 0 and day.price >= @stairs.rules.floor }
  claim every day in days { day.turned_away() == 0 or day.left == 0 }

  var sales = List<SalesDay>(), left: Count = @shipment.units, revenue: Usd = 0
  for day, wanted in @buyers(newcomers) {
    invariant if day <= @today() {
      left == @shipment.units - @closed[..day].sum(past => past.sold)
    }

    invariant every i in 0..min(day, @today()) {
      sales[i].sold == Crowd { actual: @closed[i].sold }
    }

    invariant 0 <= revenue <= money.highest_price * (@shipment.units - left)

    price = @stairs.step_on(day).price
    sold = serve(wanted, left)
    left -= sold.total()
    revenue += price * sold.total()
    sales.push(SalesDay { price, wanted, sold, left })
  }

  margin = revenue + @shipment.clearance * left - @shipment.cost * @shipment.units
  Forecast { days: sales, today: @today(), sold: @shipment.units - left, left, revenue, margin }
}

pub fn Season.margin(self) -> Margin {
  claim result == @forecast().margin

  @forecast().margin
}

// The day on which the last unit goes, if it does.
pub fn Forecast.sold_out_on(self) -> Day? {
  claim (result is none) == every day in @days { day.left > 0 }
  claim if result is some(last) {
    @days[last].left == 0 and every earlier in 0..last { @days[earlier].left > 0 }
  }

  Day.of(try @days.find_where(day => day.left == 0))
}

// What a planner relies on when she reads that day, or reads that there's none.
pub proof fn sell_out_day_is_right(season: Season) {
  spec forecast = season.forecast()
  spec days = forecast.days
  spec crowds = season.buyers(season.market.waiting)

  // There's no such day just when something is left at New Year, and then nobody is turned away.
  claim (forecast.sold_out_on() is none) == (forecast.left > 0)
  claim if forecast.left > 0 { forecast.turned_away() == 0 }

  // It's the day on which the buyers so far reach the shipment.
  claim if forecast.sold_out_on() is some(last) {
    crowds[..last].sum(crowd => crowd.total()) < season.shipment.units
      and crowds[..last + 1].sum(crowd => crowd.total()) >= season.shipment.units
  }

  // Nobody is turned away before it, something is sold on it, and nothing is sold after it.
  claim if forecast.sold_out_on() is some(last) {
    (every earlier in 0..last { days[earlier].turned_away() == 0 })
      and days[last].units() > 0
      and every later in last + 1..calendar.days { days[later].units() == 0 }
  }

  // What's left at New Year is the last day's stock.
  prove days[..calendar.days] == days and forecast.left == days[calendar.last_day].left
}

// The forecast's own sales, for the closed days and any number of days after them.
spec fn Season.are_own(self, sales: [Count]) -> Bool {
  @today() <= sales.size <= calendar.days
    and every day in 0..sales.size { sales[day] == @forecast().days[day].units() }
}

pub proof fn own_sales_are_accepted(season: Season, sales: [Count]) {
  require season.are_own(sales)
  claim sales.sum() <= season.shipment.units

  prove sales.sum() == units_in(season.forecast().days, sales.size)
}

pub proof fn own_sales_change_nothing(season: Season, sales: [Count], entered: Season) {
  require season.are_own(sales), sales.sum() <= season.shipment.units
  require entered == season.with_sales(sales)

  spec before = season.forecast()
  spec after = entered.forecast()
  claim after.margin == before.margin and after.left == before.left
  claim after.sold_out_on() == before.sold_out_on()

  prove entered.today() == sales.size
  prove every day, past in entered.closed { past.sold == sales[day] }
  spec heads = season.outlook().headcount()
  spec later = entered.outlook().headcount()
  prove every day in 0..calendar.days { later.awaited(day) == heads.awaited(day) }
  prove is_closed_as_forecast(entered, season)
  prove every day in 0..calendar.days { after.days[day].left == before.days[day].left } by {
    sells_as_forecast(entered, season, day + 1)
  }

  sells_as_forecast(entered, season, calendar.days)
}

pub fn Forecast.turned_away(self) -> Int { @days.sum(day => day.turned_away()) }

// What each kind of waiting does to the margin, found by playing the season again without it. It's
// too late to take it away from those who first came on closed days.
pub data WaitingBill { if_nobody_waited: Usd, comeback_gain: Usd, holdout_cost: Usd }

pub fn Season.waiting_bill(self) -> WaitingBill {
  spec come_back = @market.waiting.come_back
  spec if_none_held_out = @margin_if(come_back, 0)
  claim result.if_nobody_waited == @margin_if(0, 0)
  claim result.comeback_gain == if_none_held_out - @margin_if(0, 0)
  claim result.holdout_cost == if_none_held_out - @margin()
  claim result.if_nobody_waited + result.comeback_gain - result.holdout_cost == @margin()

  // Holding out never earns the store anything, whatever the rounding and however scarce the stock.
  claim result.holdout_cost >= 0 by { holdouts_never_pay(self) }

  var imagined = @market.waiting
  imagined.hold_out = 0
  without_holdouts = @played(imagined).margin
  imagined.come_back = 0
  if_nobody_waited = @played(imagined).margin

  WaitingBill {
    if_nobody_waited,
    comeback_gain: without_holdouts - if_nobody_waited,
    holdout_cost: without_holdouts - @margin(),
  }
}

spec fn Season.margin_if(self, come_back: Percent, hold_out: Percent) -> Margin {
  @played(Waiting { ..@market.waiting, come_back, hold_out }).margin
}

// The holdouts whom the bill is about: those who first came on an open day, and got a unit. Any who
// have waited since a closed day are served ahead of them.
pub fn Season.billed_holdouts(self) -> Int {
  days = @forecast().days
  earlier = @buyers(Waiting { ..@market.waiting, hold_out: 0 })
  List
    .filled_by(calendar.days, day => max(days[day].sold.held_out - earlier[day].held_out, 0))
    .sum()
}
