import ./samples { OpenedParts, replanned, round_season, season_of }
import ./staircase { Step }
import ./waiting_cost

test "a season with stock to spare" {
  forecast = forecast_of(round_season())
  expect forecast.sold == 1740 and forecast.left == 260
  expect forecast.revenue == Usd.units(100 * (186 * 200 + 642 * 160 + 912 * 120))
  expect forecast.margin == 249_360 + 7_800 - 140_000
  expect forecast.sold_out_on() is none and forecast.turned_away() == 0
}

test "when the stock runs out on the day of a cut, those who waited are served first" {
  forecast = forecast_of(round_season(units: 186 + 642 + 50))
  expect forecast.sold_out_on() == 40 and forecast.turned_away() == 862
  expect forecast.days[40].sold == Crowd { held_out: 42, came_back: 8 }
}

test "on that day holdouts come first, then those who came back, and then those who walk in" {
  // On the day of the second cut, 42 have held out, 70 come back and 50 walk in.
  (stock, served) = each(
    (41, Crowd { held_out: 41 }),
    (42 + 70, Crowd { held_out: 42, came_back: 70 }),
    (42 + 70 + 1, Crowd { held_out: 42, came_back: 70, walked_in: 1 }),
  )
  expect forecast_of(round_season(units: 186 + 642 + stock)).days[40].sold == served
}

test "selling the last unit to the last shopper is selling out" {
  forecast = forecast_of(round_season(units: 1740))
  expect forecast.sold_out_on() == 55 and forecast.turned_away() == 0
}

test "odd cents aren't lost" {
  season = season_of([(0, 149.99)], units: 333)
  expect forecast_of(season).revenue == 49_946.67
}

test "an empty store loses the cost of the shipment, less its clearance" {
  var season = round_season()
  season.market.traffic = List.filled(8, 0)
  expect margin_of(season) == -80_000
}

test "a closed day sells what was entered, even over its traffic, and has no kinds of buyer" {
  // A hundred visit each day, and on the day of the first cut 84 of them would have waited.
  forecast = forecast_of(round_season().with_sales(List.filled(20, 0) + [500]))
  crowd = Crowd { actual: 500 }
  expect forecast.days[20] == SalesDay { price: 160, wanted: crowd, sold: crowd, left: 1500 }
  expect forecast.days[19].units() == 0 and forecast.days[21].sold == Crowd { walked_in: 30 }

  // The rest of that step has 30 a day, of whom 42 in all hold out and are among the next
  // one's 912.
  expect forecast.turned_away() == 0 and forecast.sold == 500 + 19 * 30 - 42 + 912
}

test "a shipment that actual sales have used up ran out on the last day that sold" {
  forecast = forecast_of(round_season(units: 30).with_sales([10, 20, 0]))
  expect forecast.sold_out_on() == 1 and forecast.revenue == 6000
  expect forecast.days[2].turned_away() == 0 and forecast.days[3].turned_away() == 10
}

test "those who were waiting return on their cut's day, and comebacks buy only at its price or less" {
  (day, price, came_back) =
    each((20, Price(160), 40), (20, Price(160.01), 0), (17, Price(120), 40), (21, Price(120), 0))
  var season = replanned([(0, 200), (day, price)])
  season.market.waiting.days = 0
  days = forecast_of(season).days
  expect days[20].sold.held_out == 8 and days[20].sold.came_back == came_back
  expect days.sum(it => it.sold.held_out + it.sold.came_back) == 8 + came_back
  expect days[20].turned_away() == 0
}

test "comebacks who vanish aren't turned away from an empty shelf, though holdouts are" {
  var season = replanned([(0, 200)])
  season.shipment.units = 170
  expect forecast_of(season).days[20].turned_away() == 10 + 8
}

test "traffic, the curve and the two shares still apply to closed days" {
  var season = replanned([(0, 200), (20, 160)])
  season.market.waiting = Waiting { come_back: 100, hold_out: 50, days: 0 }
  season.market.traffic = List.filled(8, 1400)
  season.market.curve = season.market.curve.shaped(6, 40)
  expect forecast_of(season).days[20].sold
    == Crowd { walked_in: 80, came_back: 4 * 60, held_out: 4 * 10 }
}

// README.md's rules for the forecast, played a day at a time with running totals. It shares no
// working with `crowds`. Each day has its units sold, those of them who came back and who held out,
// and those turned away.
fn model(season: Season, are_newcomers_eager: Bool) -> List<(Int, Int, Int, Int)> {
  Season { shipment, market, stairs, closed } = season
  prices = List.filled_by(56, day => stairs.step_on(day).price)
  var willing_total = 0, holdout_total = 0, comeback_total = 0, stock: Int = shipment.units
  var waiters = List<(Step, Int, Int)>(), days = List<(Int, Int, Int, Int)>()
  for day in 0..56 {
    (visitors, share) = (market.traffic[day / 7], market.curve.share_at(prices[day]))
    var at_once = (willing_total + visitors * share) / 1_400_000 - willing_total / 1_400_000
    willing_total += visitors * share

    in_sight = stairs.steps.last_where(step => day < step.day <= day + market.waiting.days)
    if (if day < closed.size { closed[day].awaited } else { in_sight }) is some(cut) {
      hold_out = if are_newcomers_eager and day >= closed.size {
        0
      } else {
        market.waiting.hold_out
      }

      (holdouts_before, comebacks_before) = (holdout_total / 100, comeback_total / 140_000_000)
      holdout_total += at_once * hold_out
      comeback_total += visitors * (market.curve.share_at(cut.price) - share)
        * market.waiting.come_back
      waiters.push(
        (
          cut,
          holdout_total / 100 - holdouts_before,
          comeback_total / 140_000_000 - comebacks_before,
        )
      )
      at_once -= holdout_total / 100 - holdouts_before
    }

    due = waiters.filter(group => group.0.day == day)
    held_out = due.sum(group => group.1)
    came_back = due.filter(group => prices[day] <= group.0.price).sum(group => group.2)
    wanted = at_once + held_out + came_back
    days.push(
      if day < closed.size {
        (closed[day].sold, 0, 0, 0)
      } else {
        (
          min(wanted, stock),
          min(came_back, max(stock - held_out, 0)),
          min(held_out, stock),
          max(wanted - stock, 0),
        )
      }
    )
    stock -= days[day].0
  }

  days
}

fn daily_counts(forecast: Forecast) -> List<(Int, Int, Int, Int)> {
  forecast.days.map(
    day => (day.units(), Int(day.sold.came_back), Int(day.sold.held_out), day.turned_away())
  )
}

test "a season that's under way sells as a plain model does, with or without new holdouts" (
  parts: OpenedParts,
) {
  season = parts.build()
  eager = played(season, Waiting { ..season.market.waiting, hold_out: 0 })
  expect daily_counts(forecast_of(season)) == model(season, false)
  expect daily_counts(eager) == model(season, true)
  expect waiting_cost.bill(season).holdout_cost == eager.margin - margin_of(season)
}

test "entering the forecast's own sales changes no day's units or stock" (
  parts: OpenedParts,
  more: Day,
) {
  season = parts.build()
  before = forecast_of(season)
  sales = before.days[..min(season.today() + more + 1, 56)].map(day => Count(day.units()))
  after = forecast_of(season.with_sales(sales))
  expect after.days.map(day => day.left) == before.days.map(day => day.left)
  expect after.margin == before.margin and after.sold_out_on() == before.sold_out_on()
}
