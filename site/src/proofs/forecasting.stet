// What's proved of the sell-out day, and of entering the forecast's own sales.
part of forecasting

// What a planner relies on when she reads the sell-out day, or reads that there's none.
pub proof fn sell_out_day_is_right(season: Season) {
  spec forecast = forecast_of(season)
  spec days = forecast.days
  spec crowds = buyers(season, season.market.waiting)

  // There's no such day just when something is left at New Year, and then nobody is turned away.
  claim (forecast.sold_out_on() is none) == (forecast.left > 0)
  claim if forecast.left > 0 { forecast.turned_away() == 0 }

  // It's the day on which the buyers so far reach the shipment.
  claim if forecast.sold_out_on() is some(last) {
    crowds[..last].sum(crowd => crowd.total()) < season.shipment.units
      and crowds[..last + 1].sum(crowd => crowd.total()) >= season.shipment.units
  }

  // Nobody is turned away before it, something is sold on it, and nothing is sold after it.
  claim if forecast.sold_out_on() is some(last) {
    (every earlier in 0..last { days[earlier].turned_away() == 0 })
      and days[last].units() > 0
      and every later in last + 1..calendar.days { days[later].units() == 0 }
  }

  // What's left at New Year is the last day's stock.
  prove days[..calendar.days] == days and forecast.left == days[calendar.last_day].left
}

// The forecast's own sales, for the closed days and any number of days after them.
spec fn are_own(season: Season, sales: [Count]) -> Bool {
  season.today() <= sales.size <= calendar.days
    and every day in 0..sales.size { sales[day] == forecast_of(season).days[day].units() }
}

pub proof fn own_sales_are_accepted(season: Season, sales: [Count]) {
  require are_own(season, sales)
  claim sales.sum() <= season.shipment.units

  prove sales.sum() == units_in(forecast_of(season).days, sales.size)
}

pub proof fn own_sales_change_nothing(season: Season, sales: [Count], entered: Season) {
  require are_own(season, sales), sales.sum() <= season.shipment.units
  require entered == season.with_sales(sales)

  spec before = forecast_of(season)
  spec after = forecast_of(entered)
  claim after.margin == before.margin and after.left == before.left
  claim after.sold_out_on() == before.sold_out_on()

  prove entered.today() == sales.size
  prove every day, past in entered.closed { past.sold == sales[day] }
  spec heads = season.outlook().headcount()
  spec later = entered.outlook().headcount()
  prove every day in 0..calendar.days { later.awaited(day) == heads.awaited(day) }
  prove is_closed_as_forecast(entered, season)
  prove every day in 0..calendar.days { after.days[day].left == before.days[day].left } by {
    sells_as_forecast(entered, season, day + 1)
  }

  sells_as_forecast(entered, season, calendar.days)
}

pub spec fn units_in(days: [SalesDay], count: Int) -> Int {
  require 0 <= count <= days.size

  days[..count].sum(day => day.units())
}

pub spec fn revenue_in(days: [SalesDay], count: Int) -> Usd {
  require 0 <= count <= days.size

  days[..count].sum(day => day.price * day.units())
}

// `entered` is the season with more days closed, each with the units and the cut that were
// forecast.
spec fn is_closed_as_forecast(entered: Season, season: Season) -> Bool {
  entered.shipment == season.shipment
    and entered.today() >= season.today()
    and headcount.wait_alike(season.outlook().headcount(), entered.outlook().headcount())
    and every day, past in entered.closed { past.sold == forecast_of(season).days[day].units() }
}

proof fn open_day_sells(season: Season, day: Int) {
  require season.today() <= day < calendar.days

  spec days = forecast_of(season).days
  spec heads = season.outlook().headcount()
  claim days[day].units() == min(heads.buyers(day), season.shipment.units - units_in(days, day))

  spec wanted = buyers(season, season.market.waiting)
  prove wanted[day].total() == heads.buyers(day)
  prove days[day].wanted == wanted[day]
  prove units_in(days, day) + days[day].units() + days[day].left == season.shipment.units
}

proof fn sells_as_forecast(entered: Season, season: Season, count: Int) {
  require is_closed_as_forecast(entered, season), 0 <= count <= calendar.days

  spec before = forecast_of(season).days
  spec after = forecast_of(entered).days
  claim units_in(after, count) == units_in(before, count)
  claim revenue_in(after, count) == revenue_in(before, count)

  if count > 0 {
    day = count - 1
    sells_as_forecast(entered, season, day)
    if day >= entered.today() {
      open_day_sells(season, day)
      open_day_sells(entered, day)
      headcount.alike_buyers(season.outlook().headcount(), entered.outlook().headcount(), day)
    }

    prove after[day].units() == before[day].units() and after[day].price == before[day].price
  }
}
