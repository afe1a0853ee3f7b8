import test_tabs { BrowserTab, css, open_tab }
import ./pages { enter, is_at, margin, open_with, shape }
import ./samples { round_season }

with test_tabs

const pointing = css(".pointing")

// How many pixels across the chart a day's middle is.
fn middle_of(tab: BrowserTab, day: Int) -> F64 {
  (F64(day) + 0.5) * tab.bounding_box(pointing).width / 56.0
}

test "the stock line falls by each day's sales, and ends at the leftovers" {
  tab = open_with(round_season())
  line = shape(tab, ".stock-line")
  expect line.starts_with("M 0 2000 L 1 1990 L 2 1980 ") and line.ends_with(" L 55 310 L 56 260")
  expect line.contains(" L 20 1814 L 21 1700 ")
  expect tab.texts(css(".ending")) == ["260 left"]
  expect tab.count(css("path.sell-out")) == 0
}

test "a day's bar stacks its kinds of buyer" {
  tab = open_with(round_season())
  expect shape(tab, ".bars.walked_in").contains("M 19.1 0 v 8 h 0.8 V 0 Z M 20.1 0 v 30 ")
  expect shape(tab, ".bars.came_back") == "M 20.1 30 v 70 h 0.8 V 30 Z M 40.1 50 v 70 h 0.8 V 50 Z "
  expect shape(tab, ".bars.held_out")
    == "M 20.1 100 v 14 h 0.8 V 100 Z M 40.1 120 v 42 h 0.8 V 120 Z "
  expect shape(tab, ".bars.turned_away") == ""
}

test "a crowd that's too tall for the chart is cut off, and given its number" {
  // The best day sells 114, so the chart goes up to 120. On Dec 16, 162 find the shelf empty.
  tab = open_with(round_season(units: 500))
  expect shape(tab, ".bars.turned_away").contains("M 40.1 0 v 120 ")
  expect tab.texts(css(".overflow")) == ["↑162"]
}

test "the axes are numbered to the scale that the shapes are drawn in" {
  tab = open_with(round_season())
  expect tab.attribute(css(".stock-left svg"), "viewBox") == "0 -2000 56 2000"
  expect tab.texts(css(".stock-left .grid-line span")) == ["0", "2,000"]
  expect tab.attribute(css(".daily-sales svg"), "viewBox") == "0 -200 56 200"
  expect tab.texts(css(".daily-sales .grid-line span")) == ["0", "100", "200"]
}

test "selling out is marked on both charts, and later buyers are turned away" {
  tab = open_with(round_season(units: 500))
  expect tab.texts(css(".ending")) == ["Sold out Dec 3"]
  expect shape(tab, "path.sell-out") == "M 28 4000 V 20000"
  expect shape(tab, ".bars.turned_away").starts_with("M 27.1 20 v 10 h 0.8 V 20 Z M 28.1 0 v 30 ")
}

test "the sold-out flag stands where the line reaches zero" {
  tab = open_with(round_season(units: 500))
  expect is_at(tab, css(".flagpole"), ".stock-left svg", x: 28.0)
}

test "the price chart leaves out its Sold out label once there's no room for it" {
  tab = open_tab("/")
  enter(tab, "Units", "2300")
  expect margin(tab) == "$109,812.00" and tab.texts(css(".ending")) == ["Sold out Dec 27"]
  expect tab.texts(css(".no-stock")) == ["Sold out"]
  enter(tab, "Units", "2350")
  expect margin(tab) == "$110,686.50" and tab.texts(css(".ending")) == ["Sold out Dec 28"]
  expect tab.count(css(".no-stock")) == 0
}

test "pointing at a day reads it out, until the pointer leaves" {
  tab = open_with(round_season(units: 500))
  tab.point_at(pointing, middle_of(tab, 20), 10.0)
  expect tab.texts(css(".readout")) == ["Nov 26 at $160.00: 114 sold (84 had waited), 200 left"]
  tab.point_at(pointing, middle_of(tab, 27), 10.0)
  expect tab.texts(css(".readout")) == ["Dec 3 at $160.00: 20 sold, 10 turned away, 0 left"]
  tab.hover(css("h1"))
  expect tab.texts(css(".readout")) == ["Point at a day to read it."]
}

test "a tap on the sell-out day counts only the waiters who were served" {
  tab = open_with(round_season(units: 186 + 642 + 50))
  tab.finger_down(pointing, middle_of(tab, 40), 10.0)
  tab.finger_up()
  expect tab.texts(css(".readout"))
    == ["Dec 16 at $120.00: 50 sold (50 had waited), 112 turned away, 0 left"]
}

test "closed days have bars of their own, and read out as actual" {
  tab = open_with(round_season().with_sales([150, 0, 7]))
  expect shape(tab, ".bars.actual") == "M 0.1 0 v 150 h 0.8 V 0 Z M 2.1 0 v 7 h 0.8 V 0 Z "
  expect shape(tab, ".bars.walked_in").starts_with("M 3.1 0 v 10 ")
  expect shape(tab, ".stock-line").starts_with("M 0 2000 L 1 1850 L 2 1850 L 3 1843 L 4 1833 ")
  expect tab.texts(css(".legend li"))[0] == "Actually sold"

  tab.point_at(pointing, middle_of(tab, 2), 10.0)
  expect tab.texts(css(".readout")) == ["Nov 8 at $200.00: 7 sold (actual), 1,843 left"]
  tab.point_at(pointing, middle_of(tab, 3), 10.0)
  expect tab.texts(css(".readout")) == ["Nov 9 at $200.00: 10 sold, 1,833 left"]
}

test "the price and stock charts shade the closed days, and mark today" {
  tab = open_with(round_season().with_sales(List.filled(14, 5)))
  expect tab.texts(css(".today span")) == ["Today", "Today"]
  for chart in [".prices .plot", ".stock-left", ".daily-sales"] {
    expect is_at(tab, css("{chart} .today"), "{chart} > svg", x: 14.0)
    expect is_at(tab, css("{chart} .closed-days"), "{chart} > svg", x: 7.0)
  }
}

test "there's no today to mark before the season opens, or once it's over" {
  (today, shaded) = each((0, 0), (56, 3))
  tab = open_with(round_season().with_sales(List.filled(today, 5)))
  expect tab.count(css(".today")) == 0 and tab.count(css(".closed-days")) == shaded
  expect tab.is_visible("Actually sold") == (today > 0)
}
