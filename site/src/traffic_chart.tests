import test_tabs { css }
import ./examples { round_season }
import ./pages { hold, open_with, shape }

with test_tabs

test "emptying the last week leaves its sales in stock" {
  tab = open_with(round_season())
  hold(tab, "Shoppers in the week of Dec 25", ".traffic", 20.0, -200.0)
  tab.pointer_up()
  expect tab.texts(css(".visitors")) == ["700", "700", "700", "700", "700", "700", "700", "0"]
  expect tab.texts(css(".traffic .total")) == ["4,900 in all"]
  expect tab.texts(css(".summary .leftovers dd"))[0] == "610 units"
}

test "a week takes the arrow keys" {
  tab = open_with(round_season())
  tab.press_in("Shoppers in the week of Nov 13", "up")
  expect shape(tab, ".week:nth-child(2)") == "M 7.4 0 V 725 h 6.2 V 0"
}
