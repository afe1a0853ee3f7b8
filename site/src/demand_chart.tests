import test_tabs { css }
import ./pages { hold, is_at, open_with, point_in, shape }
import ./samples { round_season, season_of }

with test_tabs

test "each step is shown under the curve, with the share who would pay it" {
  tab = open_with(season_of([(0, 200), (20, 155)]))
  expect tab.texts(css(".reach")) == ["10.0% at $200.00", "32.5% at $155.00"]
  expect shape(tab, ".won") == "M 0 4000 V 20000 H 10.00 V 15500 H 32.50 V 4000 Z"
  expect shape(tab, ".curve").starts_with("M 90 4000 L 80 6000 L 70 8000 ")
}

test "dragging a knot pushes its neighbors, so the curve never bends back" {
  tab = open_with(round_season())
  hold(tab, "Share who would pay $160.00", ".demand", 55.0, 16000.0)
  tab.pointer_up()
  expect shape(tab, ".curve")
    .ends_with("60 10000 L 55 12000 L 55 14000 L 55 16000 L 20 18000 L 10 20000")
  expect tab.texts(css(".reach")) == ["10.0% at $200.00", "55.0% at $160.00", "55.0% at $120.00"]
}

test "a knot takes the arrow keys" {
  tab = open_with(round_season())
  tab.press_in("Share who would pay $120.00", "right")

  // One more of each hundred buys on 16 days, and half as many come back from the 7 before.
  expect tab.texts(css(".summary .leftovers dd"))[0] == "241 units"
}

test "the whole curve can be sketched in one stroke" {
  tab = open_with(round_season())
  point_in(tab, ".demand", 40.0, 19900.0)
  tab.pointer_down()
  point_in(tab, ".demand", 40.0, 20000.0)
  point_in(tab, ".demand", 56.0, 4000.0)
  tab.pointer_up()
  expect tab.texts(css(".reach")) == ["40.0% at $200.00", "44.0% at $160.00", "48.0% at $120.00"]
}

test "a knot is on the curve, and a step's guide is level with that step" {
  tab = open_with(round_season())
  expect is_at(tab, "Share who would pay $160.00", ".demand svg", x: 30.0, y: 16000.0)
  expect is_at(tab, css(".reach", text: "30.0% at $160.00"), ".prices .plot > svg", y: 16000.0)
}

test "the price and demand charts have the same grid lines, level with each other" {
  tab = open_with(round_season())
  (left, right) = (css(".prices .grid-line"), css(".demand .grid-line"))
  expect tab.texts(left) == ["$40", "$80", "$120", "$160", "$200"]
  expect tab.texts(right) == tab.texts(left)
  expect tab.bounding_boxes(right).map(line => line.y)
    == tab.bounding_boxes(left).map(line => line.y)
}
