import test_tabs { css }
import ./examples { round_season }
import ./pages { open_with }

with test_tabs

test "the figures for a season with stock to spare" {
  expect open_with(round_season()).texts(css(".summary > div")) == [
    "Margin $117,160.00 on $249,360.00 of revenue",
    "Stock runs out Never it outlasts the season",
    "Left at New Year 260 units 1,740 of 2,000 sold",
    "Cost of waiting shoppers $2,240.00 56 held out and paid less",
  ]
}

test "the figures for a season that sells out" {
  // 186 go at $200 and 314 at $160. Of those, 84 go to shoppers who waited, and 30 more each day.
  expect open_with(round_season(units: 500)).texts(css(".summary > div")) == [
    "Margin $52,440.00 on $87,440.00 of revenue",
    "Stock runs out Dec 3 1,240 buyers turned away",
    "Left at New Year 0 units 500 of 500 sold",
    "Cost of waiting shoppers $560.00 14 held out and paid less",
  ]
}

test "a loss is shown as one" {
  tab = open_with(round_season(units: 5000))
  expect tab.texts(css(".summary .loss dd"))[0] == "−$2,840.00"
}
