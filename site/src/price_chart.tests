import test_tabs { BrowserTab, css }
import ./pages { enter, hold, is_at, margin, open_with, point_in, round_outline, shape, stairs_in }
import ./presets { Preset }
import ./samples { round_season, season_of, slow_season, three_weeks }

with test_tabs

fn with_cut_2_at(price: Str) -> BrowserTab {
  tab = open_with(Preset.too_deep.season())
  enter(tab, "Cut 2 in dollars", price)
  tab
}

fn cut_2(tab: BrowserTab) -> (Text, Text) { (tab.texts(css(".ticket"))[2], margin(tab)) }

test "the dots and the holidays are where their days and prices say" {
  tab = open_with(round_season())
  chart = ".prices .plot > svg"
  expect is_at(tab, "Cut 2", chart, x: 40.0, y: 12000.0)
    and is_at(tab, "Floor line", chart, y: 8000.0)
  expect is_at(tab, css(".holiday", text: "Black Friday"), chart, x: 20.5)
  expect is_at(tab, css(".holiday", text: "Christmas"), chart, x: 49.5)
}

// Dragging

test "the figures follow a dragged step, and the whole drag is one step to undo" {
  tab = open_with(round_season())
  hold(tab, "Cut 1", ".prices", 30.0, 14000.0)
  expect stairs_in(tab) == "M 0 20000 H 30 V 14499 H 40 V 12000 H 56"
  expect tab.texts(css(".date")) == ["Dec 6"] and margin(tab) != "$117,160.00"
  point_in(tab, ".prices", 21.0, 16000.0)
  expect tab.texts(css(".difference")) == ["−$2,200.00 from this move"]
  tab.pointer_up()

  // A day's wait swaps 30 sales at $160 for 10 at $200, and sends 20 more units to clearance.
  expect margin(tab) == "$114,960.00"
  tab.click("Undo")
  expect stairs_in(tab) == round_outline and tab.is_disabled("Undo")
  tab.click("Redo")
  tab.reload()
  expect stairs_in(tab) == "M 0 20000 H 21 V 16000 H 40 V 12000 H 56"
}

test "a click on a step changes nothing" {
  tab = open_with(round_season())
  tab.click("Cut 1")
  expect stairs_in(tab) == round_outline and tab.is_disabled("Undo")
}

test "a step that's dragged off the chart stops at the floor and the minimum gap" {
  tab = open_with(round_season())
  hold(tab, "Cut 2", ".prices", 2.0, 3000.0)
  tab.pointer_up()
  expect stairs_in(tab) == "M 0 20000 H 20 V 16000 H 27 V 8000 H 56"
}

test "a tread changes only the price, and a riser only the day" {
  tab = open_with(round_season())
  point_in(tab, ".prices", 32.0, 16000.0)
  tab.pointer_down()
  point_in(tab, ".prices", 25.0, 15000.0)
  tab.pointer_up()
  point_in(tab, ".prices", 40.0, 14000.0)
  tab.pointer_down()
  point_in(tab, ".prices", 45.0, 9000.0)
  tab.pointer_up()
  expect stairs_in(tab) == "M 0 20000 H 20 V 15499 H 45 V 12000 H 56"
}

test "the floor pushes steps up, and they come back if it's lowered in the same drag" {
  tab = open_with(round_season())
  hold(tab, "Floor line", ".prices", 6.0, 17000.0)
  expect stairs_in(tab) == "M 0 20000 H 20 V 17000 H 56"
  point_in(tab, ".prices", 6.0, 10000.0)
  tab.pointer_up()
  expect stairs_in(tab) == round_outline and shape(tab, "path.floor") == "M 0 10000 H 56"
  expect tab.texts(css(".floor-label")) == ["Floor $100.00"]
}

test "one drag reaches the far end of the heat map, though the pointer has to leave the chart" {
  (from, pointer, to) = each(("200", 3600.0, "$40.00"), ("44.98", 20_400.0, "$199.99"))
  tab = open_with(season_of([(0, 200)]))
  enter(tab, "Price floor, $", "40")
  enter(tab, "Opening price in dollars", from)
  hold(tab, "Opening price", ".prices", 0.0, pointer)
  tab.pointer_up()
  expect tab.texts(css(".ticket")) == [to]
}

// Keys

test "the arrow keys move a step, and Shift moves it further" {
  tab = open_with(round_season())
  tab.press_in("Cut 1", "shift+right")
  tab.press("down")
  expect tab.attribute("Cut 1", "aria-valuetext") == "$159.99 from Dec 1"
  tab.press("ctrl+z")
  tab.press("ctrl+z")
  tab.press("ctrl+shift+z")
  expect tab.attribute("Cut 1", "aria-valuetext") == "$160.00 from Dec 1"
}

test "the left arrow brings a cut forward, unless it's part of the browser's own shortcut" {
  tab = open_with(round_season())
  tab.press_in("Cut 1", "left")
  tab.press("ctrl+left")
  expect tab.attribute("Cut 1", "aria-valuetext") == "$160.00 from Nov 25"
}

test "a step on the floor goes up to the first rung, and back down no further than the floor" {
  tab = open_with(Preset.too_deep.season())
  enter(tab, "Price floor, $", "73")
  enter(tab, "Cut 3 in dollars", "73")
  for (key, price) in [("up", "$74.99"), ("down", "$73.00"), ("down", "$73.00")] {
    tab.press_in("Cut 3", key)
    expect tab.texts(css(".ticket"))[3] == price
  }
}

test "Delete removes a cut, but not the opening price" {
  tab = open_with(round_season())
  tab.press_in("Opening price", "delete")
  expect stairs_in(tab) == round_outline
  tab.press_in("Cut 2", "delete")
  expect stairs_in(tab) == "M 0 20000 H 20 V 16000 H 56"
}

// Moving on from a typed price

test "Up takes a typed price to the rung just above it, and Shift stops under the cut before" {
  tab = with_cut_2_at("133")
  tab.press_in("Cut 2", "up")
  expect cut_2(tab) == ("$134.99", "$102,594.00")
  tab.press("up")
  expect cut_2(tab) == ("$139.99", "$101,944.00")
  tab.press("shift+up")
  expect cut_2(tab) == ("$144.99", "$101,939.00")
}

test "Down takes a typed price to the rung below it, even if that's a cent away" {
  tab = with_cut_2_at("130")
  tab.press_in("Cut 2", "down")
  expect cut_2(tab) == ("$129.99", "$102,444.00")
  tab.press("down")
  expect cut_2(tab) == ("$124.99", "$101,444.00")
}

test "Shift moves a typed price by five open prices, counting the nearest" {
  tab = with_cut_2_at("133")
  tab.press_in("Cut 2", "shift+down")
  expect cut_2(tab).0 == "$109.99"
}

test "a drag from a typed price moves one open price for each $5, and can come back to it" {
  tab = with_cut_2_at("133")
  hold(tab, "Cut 2", ".prices", 35.0, 13800.0)
  expect cut_2(tab).0 == "$134.99"
  point_in(tab, ".prices", 35.0, 14300.0)
  expect cut_2(tab).0 == "$139.99"
  point_in(tab, ".prices", 35.0, 12800.0)
  expect cut_2(tab).0 == "$129.99"
  point_in(tab, ".prices", 35.0, 13300.0)
  tab.pointer_up()
  expect cut_2(tab) == ("$133.00", "$102,643.44")
}

test "a drag that's nearly sideways keeps a typed price" {
  tab = with_cut_2_at("133")
  hold(tab, "Cut 2", ".prices", 37.0, 13400.0)
  tab.pointer_up()
  expect tab.attribute("Cut 2", "aria-valuetext") == "$133.00 from Dec 13"
  expect margin(tab) == "$102,517.49"
}

// Locked steps

test "a locked step looks it, and no key changes it" {
  tab = open_with(slow_season().with_sales(three_weeks))
  before = stairs_in(tab)
  expect tab.texts(css(".ticket.locked")) == ["$189.99", "$149.99"]
  expect tab.attribute("Cut 1", "aria-valuetext") == "$149.99 from Nov 24, locked"
  for step in ["Opening price", "Cut 1"] {
    for key in ["up", "down", "left", "right", "shift+right", "delete", "backspace"] {
      tab.press_in(step, key)
    }
  }

  expect stairs_in(tab) == before and tab.is_disabled("Undo")
}

test "a locked step can't be picked up by its dot or its edges, nor a cut added on a closed day" {
  tab = open_with(slow_season().with_sales(three_weeks))
  before = stairs_in(tab)
  for dot in ["Opening price", "Cut 1"] {
    hold(tab, dot, ".prices", 25.0, 13_500.0)
    expect tab.count(css(".heat-map, .held")) == 0
    tab.pointer_up()
  }

  // These are the two treads, the riser between them, and the space under the first.
  for (x, y) in [(9.0, 18_999.0), (28.0, 14_999.0), (18.0, 17_000.0), (9.0, 17_000.0)] {
    point_in(tab, ".prices", x, y)
    tab.pointer_down()
    point_in(tab, ".prices", x + 6.0, y - 1500.0)
    expect tab.count(css(".heat-map, .held")) == 0
    tab.pointer_up()
  }

  expect stairs_in(tab) == before and tab.is_disabled("Undo")
}

test "the floor's line stops at the last closed day's price" {
  tab = open_with(slow_season().with_sales(three_weeks))
  hold(tab, "Floor line", ".prices", 6.0, 19_000.0)
  tab.pointer_up()
  expect stairs_in(tab) == "M 0 18999 H 18 V 14999 H 56"
    and shape(tab, "path.floor") == "M 0 14999 H 56"
}
