import test_tabs { css }
import ./pages { hold, margin, open_with }
import ./samples { round_season, season_of }
import ./season { Shipment }
import ./shoppers { Waiting }

with test_tabs

test "the figures for a season with stock to spare" {
  expect open_with(round_season()).texts(css(".summary > div")) == [
    "Margin $117,160.00 on $249,360.00 of revenue",
    "Stock runs out Never it outlasts the season",
    "Left at New Year 260 units 1,740 of 2,000 sold",
    "Cost of waiting shoppers $2,240.00 56 held out and paid less",
  ]
}

test "the figures for a season that sells out" {
  // 186 go at $200 and 314 at $160. Of those, 84 go to shoppers who waited, and 30 more each day.
  expect open_with(round_season(units: 500)).texts(css(".summary > div")) == [
    "Margin $52,440.00 on $87,440.00 of revenue",
    "Stock runs out Dec 3 1,240 buyers turned away",
    "Left at New Year 0 units 500 of 500 sold",
    "Cost of waiting shoppers $560.00 14 held out and paid less",
  ]
}

test "a loss is shown as one" {
  tab = open_with(round_season(units: 5000))
  expect tab.texts(css(".summary .loss dd"))[0] == "−$2,840.00"
}

test "breaking even isn't a loss" {
  var season = round_season()
  season.shipment.cost = 128.58
  tab = open_with(season)
  expect margin(tab) == "$0.00" and tab.count(css(".summary .loss")) == 0
}

test "the cost of waiting follows a drag before it's let go" {
  tab = open_with(round_season())
  hold(tab, "Cut 2", ".prices", 40.0, 8000.0)

  // Eight prices under $120 is $84.99. Fourteen holdouts save $40 each, and the next 42 now $75.01.
  expect tab.texts(css(".summary .waiting dd"))[0] == "$3,710.42"
}

test "a move is marked as worse just when it loses margin" {
  (day, difference, marks) = each((19.0, "+$2,200.00", 0), (21.0, "−$2,200.00", 1))
  tab = open_with(round_season())
  hold(tab, "Cut 1", ".prices", day, 16000.0)
  expect tab.texts(css(".difference")) == ["{difference} from this move"]
  expect tab.count(css(".difference.worse")) == marks
}

test "the figures for the busiest season are exact in the browser's arithmetic" {
  var season = season_of([(0, 199.99), (28, 80.01)])
  season.shipment = Shipment { units: 20_000, cost: 0.01, clearance: 0 }
  season.market.traffic = List.filled(8, 3000)
  season.market.curve = season.market.curve.shaped(8, 100)
  season.market.waiting = Waiting { come_back: 100, hold_out: 100, days: 28 }

  // All 12,000 of the first four weeks hold out, and 8,000 more have come in the next 19 days.
  expect open_with(season).texts(css(".summary > div")) == [
    "Margin $1,600,000.00 on $1,600,200.00 of revenue",
    "Stock runs out Dec 22 4,000 buyers turned away",
    "Left at New Year 0 units 20,000 of 20,000 sold",
    "Cost of waiting shoppers $1,439,760.00 12,000 held out and paid less",
  ]
}

test "the figures cover closed days too, but the cost of waiting leaves them out and says so" {
  note = "This bill and the cost of waiting take waiting away only from those who first visit on open days."
  expect not open_with(round_season()).is_visible(note)

  // These 17 days sold 8 more than the forecast's 162, and 8 of the 56 holdouts came on them.
  tab = open_with(round_season().with_sales(List.filled(17, 10)))
  expect tab.is_visible(note)
  expect tab.texts(css(".summary > div")) == [
    "Margin $118,520.00 on $250,960.00 of revenue",
    "Stock runs out Never it outlasts the season",
    "Left at New Year 252 units 1,748 of 2,000 sold",
    "Cost of waiting shoppers $1,920.00 Open days only: 48 held out",
  ]
}
