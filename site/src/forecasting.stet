// Plays a season out, a day at a time, and adds up what it earns.
must not panic

import ./calendar { Day }
import ./headcount
import ./money { Price, Usd }
import ./season { Season }
import ./shoppers { Count, Crowd, Waiting }

part proofs/forecasting

// The largest shipment could at best be had for nothing and sold at $200, and at worst the reverse.
pub type Margin = Usd where -4_000_000 <= it <= 4_000_000

// `left` is the stock at closing time.
pub data SalesDay { price: Price, wanted: Crowd, sold: Crowd, left: Count }

pub fn SalesDay.units(self) -> Int { @sold.total() }
pub fn SalesDay.revenue(self) -> Usd { @price * @units() }
pub fn SalesDay.turned_away(self) -> Int { @wanted.total() - @units() }

// The days before `today` are actual.
pub data Forecast {
  days: List<SalesDay>,
  today: Size,
  sold: Count,
  left: Count,
  revenue: Usd,
  margin: Margin,
} where days.size == calendar.days

pub fn Forecast.turned_away(self) -> Int { @days.sum(day => day.turned_away()) }

// The day on which the last unit goes, if it does.
pub fn Forecast.sold_out_on(self) -> Day? {
  claim (result is none) == every day in @days { day.left > 0 }
  claim if result is some(last) {
    @days[last].left == 0 and every earlier in 0..last { @days[earlier].left > 0 }
  }

  Day.of(try @days.find_where(day => day.left == 0))
}

pub fn forecast_of(season: Season) -> Forecast {
  // So it has all of `played`'s claims.
  claim result == played(season, season.market.waiting)

  played(season, season.market.waiting)
}

pub fn margin_of(season: Season) -> Margin {
  claim result == forecast_of(season).margin

  forecast_of(season).margin
}

// The season, if those who first visit on open days wait as `newcomers` says.
pub fn played(season: Season, newcomers: Waiting) -> Forecast {
  spec days = result.days
  spec crowds = buyers(season, newcomers)

  // A closed day sells just what was entered, at the price that it closed at, and turns nobody
  // away.
  claim result.today == season.closed.size
  claim every i, past in season.closed {
    days[i].sold == Crowd { actual: past.sold }
      and days[i].price == past.price
      and days[i].turned_away() == 0
  }

  // Units sold plus units left equal the shipment, at New Year and at the close of every day.
  claim result.sold + result.left == season.shipment.units
  claim result.sold == days.sum(day => day.units())
  claim every i in 0..days.size {
    days[..i + 1].sum(day => day.units()) + days[i].left == season.shipment.units
  }

  // Revenue is each day's units at the price that the staircase has for that day.
  claim every i in 0..calendar.days { days[i].price == season.stairs.step_on(i).price }
  claim result.revenue == days.sum(day => day.price * day.units())
  claim result.margin
    == result.revenue
      + season.shipment.clearance * result.left
      - season.shipment.cost * season.shipment.units

  // On open days the buyers are the market's. Holdouts are served first, and then those who came
  // back.
  claim every i in 0..calendar.days { days[i].wanted == crowds[i] }
  claim every day in days { is_served_in_turn(day.wanted, day.sold) }
  claim every i in 0..calendar.days {
    days[i].left == max(season.shipment.units - crowds[..i + 1].sum(crowd => crowd.total()), 0)
  }

  claim result.sold == min(crowds.sum(crowd => crowd.total()), season.shipment.units)
  claim result.turned_away() == crowds.sum(crowd => crowd.total()) - result.sold

  // Nothing is sold to nobody or under the floor, and nobody is turned away from a stocked shelf.
  claim every day in days {
    day.turned_away() >= 0 and day.price >= season.stairs.rules.floor
  }

  claim every day in days { day.turned_away() == 0 or day.left == 0 }

  var sales = List<SalesDay>(), left: Count = season.shipment.units, revenue: Usd = 0
  for day, wanted in buyers(season, newcomers) {
    invariant if day <= season.today() {
      left == season.shipment.units - season.closed[..day].sum(past => past.sold)
    }

    invariant every i in 0..min(day, season.today()) {
      sales[i].sold == Crowd { actual: season.closed[i].sold }
    }

    invariant 0 <= revenue <= money.highest_price * (season.shipment.units - left)

    price = season.stairs.step_on(day).price
    sold = serve(wanted, left)
    left -= sold.total()
    revenue += price * sold.total()
    sales.push(SalesDay { price, wanted, sold, left })
  }

  margin = revenue + season.shipment.clearance * left - season.shipment.cost * season.shipment.units
  Forecast {
    days: sales,
    today: season.today(),
    sold: season.shipment.units - left,
    left,
    revenue,
    margin,
  }
}

// Who wants a unit on each day: those who bought on a closed one, and the market's on an open one.
pub fn buyers(season: Season, newcomers: Waiting) -> List<Crowd> {
  claim result.size == calendar.days
  claim every day in 0..season.today() { result[day] == Crowd { actual: season.closed[day].sold } }
  claim every day in season.today()..calendar.days {
    result[day] == season.outlook_if(newcomers).crowds()[day]
  }

  var crowds = season.outlook_if(newcomers).crowds()
  for day, past in season.closed { crowds[day] = Crowd { actual: past.sold } }
  crowds
}

// Those who waited are at the door when it opens, so on the day that stock runs out they're first.
spec fn is_served_in_turn(wanted: Crowd, sold: Crowd) -> Bool {
  sold.actual <= wanted.actual
    and sold.held_out <= wanted.held_out
    and sold.came_back <= wanted.came_back
    and sold.walked_in <= wanted.walked_in
    and (sold.held_out == wanted.held_out or sold.came_back + sold.walked_in == 0)
    and (sold.came_back == wanted.came_back or sold.walked_in == 0)
}

fn serve(wanted: Crowd, stock: Count) -> Crowd {
  claim result.total() == min(wanted.total(), stock)
  claim is_served_in_turn(wanted, result)

  held_out = min(wanted.held_out, stock)
  came_back = min(wanted.came_back, stock - held_out)
  walked_in = min(wanted.walked_in, stock - held_out - came_back)
  actual = min(wanted.actual, stock - held_out - came_back - walked_in)
  Crowd { walked_in, came_back, held_out, actual }
}
