import test_tabs { css }
import ./examples { round_season }
import ./pages { margin, open_with }

with test_tabs

test "an example replaces the season, and Undo brings it back" {
  tab = open_with(round_season())
  tab.click("Examples")
  tab.click("Overbought")
  expect tab.texts(css(".ticket")) == ["$179.99", "$139.99", "$99.99"]
  expect tab.value("Units") == "3200" and tab.value("Price floor, $") == "60.00"
  tab.click("Undo")
  expect margin(tab) == "$117,160.00"
}
