import test_tabs { css, open_tab }
import ./pages { hold, is_at, margin, open_with, point_in, shape }
import ./presets { Preset }
import ./samples { round_season }

with test_tabs

test "emptying the last week leaves its sales in stock" {
  tab = open_with(round_season())
  hold(tab, "Shoppers in the week of Dec 25", ".traffic", 20.0, -200.0)
  tab.pointer_up()
  expect tab.texts(css(".visitors")) == ["700", "700", "700", "700", "700", "700", "700", "0"]
  expect tab.texts(css(".traffic .total")) == ["4,900 in all"]
  expect tab.texts(css(".summary .leftovers dd"))[0] == "610 units"
}

test "a week takes the arrow keys" {
  tab = open_with(round_season())
  tab.press_in("Shoppers in the week of Nov 13", "up")
  expect shape(tab, ".week:nth-child(2)") == "M 7.4 0 V 725 h 6.2 V 0"
}

test "a week and a knot each take the other pair of arrow keys too" {
  (week, knot) = ("Shoppers in the week of Nov 20", "Share who would pay $140.00")
  tab = open_tab("/")
  tab.press_in(week, "right")
  expect tab.attribute(week, "aria-valuetext") == "1,925" and margin(tab) == "$95,109.00"
  tab.click("Undo")
  tab.press_in(knot, "up")
  expect tab.attribute(knot, "aria-valuetext") == "18%" and margin(tab) == "$95,599.00"
}

test "a sketch across several weeks is one step to undo" {
  tab = open_with(round_season())
  point_in(tab, ".traffic", 3.5, 1500.0)
  tab.pointer_down()
  point_in(tab, ".traffic", 17.5, 2500.0)
  point_in(tab, ".traffic", 24.5, 100.0)
  tab.pointer_up()
  expect tab.texts(css(".visitors"))[..5] == ["1,500", "2,000", "2,500", "100", "700"]
  tab.click("Undo")
  expect tab.texts(css(".traffic .total")) == ["5,600 in all"] and tab.is_disabled("Undo")
}

test "a finger on the open chart doesn't draw" {
  tab = open_with(round_season())
  tab.finger_down(css(".traffic .plot > svg"), 3.5, -2500.0)
  tab.finger_up()
  expect tab.texts(css(".traffic .total")) == ["5,600 in all"]
}

test "a week's dot is on top of its bar" {
  tab = open_with(round_season())
  expect is_at(tab, "Shoppers in the week of Nov 13", ".traffic svg", x: 10.5, y: 700.0)
}

test "the chart stays still when a drag takes the total under 10,000" {
  tab = open_with(Preset.too_deep.season())
  tab.resize(662, 3500)
  before = tab.bounding_box(css(".traffic .plot > svg"))
  hold(tab, "Shoppers in the week of Dec 18", ".traffic", 45.5, 100.0)
  expect tab.bounding_box(css(".traffic .plot > svg")) == before
  expect tab.texts(css(".traffic .total")) == ["8,950 in all"]
}
