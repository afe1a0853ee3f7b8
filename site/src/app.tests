import test_tabs { BrowserTab, css, open_tab }
import ./advice
import ./calendar
import ./forecasting { forecast_of }
import ./ledger
import ./money { dollars, signed }
import ./pace
import ./pages { advice_in, confirm_sales, hold, margin, open_with, stairs_in }
import ./samples { OpenedParts, SeasonParts, round_season, season_of, slow_season, three_weeks }
import ./season { Season }
import ./shoppers { Count }
import ./waiting_cost

with test_tabs

fn expect_figures(tab: BrowserTab, season: Season) {
  (forecast, bill) = (forecast_of(season), waiting_cost.bill(season))
  expect tab.texts(css(".summary dt + dd")) == [
    dollars(forecast.margin),
    forecast.sold_out_on().map(day => calendar.label(day)) else "Never",
    forecast.left.with_noun("unit", "units"),
    dollars(bill.holdout_cost),
  ]
  expect tab.texts(css(".waiting-panel dd")) == [
    dollars(bill.if_nobody_waited),
    signed(bill.comeback_gain),
    signed(-bill.holdout_cost),
    dollars(forecast.margin),
  ]
  expect tab.texts(css(".ledger tbody td:nth-child(7)"))
    == ledger.lines(forecast).map(line => dollars(line.revenue))
  expect tab.texts(css(".ticket")) == season.stairs.steps.map(step => dollars(step.price))
  expect tab.texts(css(".advice .gain strong")).first()
    == advice.suggest(season).map(best => signed(best.gain))
}

test "the page opens on a staircase that sells out before Christmas" {
  tab = open_tab("/")
  expect tab.texts(css(".ticket")) == ["$189.99", "$149.99", "$114.99", "$89.99"]
  expect stairs_in(tab) == "M 0 18999 H 18 V 14999 H 35 V 11499 H 49 V 8999 H 56"
  expect tab.texts(css(".summary .sell-out dd"))[0] == "Dec 23"
  expect tab.texts(css(".summary .leftovers dd")) == ["0 units", "1,600 of 1,600 sold"]
}

test "README.md's example runs as shown" {
  tab = open_tab("/")
  expect margin(tab) == "$94,969.00" and advice_in(tab)[1] == "+$9,890.00 of margin"
  expect tab.texts(css(".summary .sell-out dd")) == ["Dec 23", "964 buyers turned away"]
  tab.click("Apply")
  expect margin(tab) == "$104,859.00"

  confirm_sales(tab, [4, 3, 4, 3, 4])
  expect tab.is_visible("Today is Nov 11, and 5 days are closed.") and margin(tab) == "$104,559.00"
  expect tab.texts(css(".pace dd")) == ["18", "21", "85.7%"]

  tab.click("Match traffic to sales")
  expect margin(tab) == "$93,839.00"
  expect advice_in(tab)[0]
    == "Bring the Dec 25 cut forward to Dec 5, and make it $134.99 instead of $89.99."
  tab.click("Apply")
  expect margin(tab) == "$108,889.01" and tab.texts(css(".leftovers dd"))[0] == "1 unit"
}

test "a store with no shoppers at all can still be planned" {
  var season = round_season()
  season.market.traffic = List.filled(8, 0)
  tab = open_with(season)
  expect margin(tab) == "−$80,000.00" and tab.is_visible("No single change helps.")
}

test "any season's figures reach the page, and each step gets its own row" (parts: SeasonParts) {
  set_time_limit(4m)
  season = parts.build()
  expect_figures(open_with(season), season)
}

test "they reach it once the season has opened too, along with the pace and the locks" (
  parts: OpenedParts,
) {
  set_time_limit(4m)
  season = parts.build()
  (tab, so_far) = (open_with(season), pace.of(season))
  expect_figures(tab, season)
  expect tab.texts(css(".pace dd"))
    == [so_far.sold.with_commas(), so_far.expected.with_commas(), so_far.percentage()]
  expect tab.count(css(".ticket.locked"))
    == season.stairs.steps.count(step => step.day < season.today())
}

test "the page fits any window, with cuts on the last days and the largest figures" {
  set_time_limit(120s)
  var season = season_of([(0, 200), (42, 190), (each(49, 55), 180)], units: 20_000)
  season.shipment.cost = 200
  tab = open_with(season)
  for width in [360, 660, 840, 1000, 1210] {
    tab.resize(width, 800)
    expect not tab.overflows_horizontally(css("html"))
    expect not tab.overflows_horizontally(css(".summary dt + dd"))
    expect not tab.overflows_horizontally(css(".ledger :has(> table)"))
  }
}

test "the page fits any window with closed days, and the largest sales" {
  set_time_limit(120s)
  sales = List.filled_by(each(1, 55, 56), day => Count(if day == 0 { 20_000 } else { 0 }))
  tab = open_with(season_of([(0, 200), (42, 190), (50, 180)], units: 20_000).with_sales(sales))
  for width in [360, 660, 840, 1000, 1210] {
    tab.resize(width, 800)
    expect not tab.overflows_horizontally(css("html"))
    expect not tab.overflows_horizontally(css(".sales"))
    expect not tab.overflows_horizontally(css(".summary dt + dd"))
    expect not tab.overflows_horizontally(css(".ledger :has(> table)"))
  }
}

// Where the charts are, in windows of each width. A digit is wider than the step between them.
fn tops(tab: BrowserTab) -> List<(Int, List<F64>)> {
  List.filled_by(84, i => 360 + 8 * i).map(width => {
    tab.resize(width, 3500)
    charts = tab.bounding_boxes(css(":is(.prices, .demand, .traffic) .plot > svg"))
    (width, charts.map(chart => chart.y))
  })
}

test "no chart moves while one of its dots is dragged, at any width" {
  set_time_limit(4m)
  tab = open_tab("/")
  at_rest = tops(tab)
  for chart, (dot, panel, x, y) in [
    ("Cut 1", ".prices", 30.0, 13_000.0),
    ("Share who would pay $160.00", ".demand", 100.0, 16_000.0),
    ("Shoppers in the week of Dec 18", ".traffic", 45.5, 0.0),
  ] {
    hold(tab, dot, panel, x, y)
    for i, (width, held) in tops(tab) {
      expect (width, held[chart]) == (width, at_rest[i].1[chart])
    }

    expect tab.count(css(".held.handle")) == 1
    tab.press("escape")
    tab.pointer_up()
  }
}

test "nothing that's done at random breaks the page" {
  set_time_limit(4m)
  open_tab("/").run_random_steps(120)
}

test "nothing that's done at random breaks a season that has opened" {
  set_time_limit(4m)
  open_with(slow_season().with_sales(three_weeks)).run_random_steps(120)
}
