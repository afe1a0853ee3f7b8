import test_tabs { BrowserTab, css }
import ./examples { round_season, stairs_of }
import ./pages { hold, open_with, point_in, shape }
import ./presets { Preset }
import ./season { Season }
import ./staircase { Rules }

with test_tabs

fn all_cells(tab: BrowserTab) -> List<Text> {
  List.filled_by(6, shade => shape(tab, ".shade-{shade}"))
}

fn shade_at(tab: BrowserTab, day: Int, cents: Int) -> Int? {
  all_cells(tab).find_where(cells => cells.contains("M {day} {cents} "))
}

test "a held step shows where it may go, and where that pays" {
  // All 500 would sell at $200, so the less that this cut does, the better.
  tab = open_with(Season { ..round_season(units: 500), stairs: stairs_of([(0, 200), (20, 160)]) })
  hold(tab, "Cut 1", ".prices", 30.0, 18000.0)
  expect shade_at(tab, 20, 19999) == 5 and shade_at(tab, 20, 16499) == 1
  expect shade_at(tab, 20, 15999) == 0 and shade_at(tab, 7, 8499) == 0
  expect shade_at(tab, 6, 15999) is none and shade_at(tab, 20, 7999) is none
  tab.pointer_up()
  expect tab.count(css(".heat-map")) == 0
}

test "a new cut is green only where it beats having no cut" {
  tab = open_with(Season { ..round_season(units: 500), stairs: stairs_of([(0, 200)]) })
  point_in(tab, ".prices", 20.0, 12000.0)
  tab.pointer_down()
  expect shade_at(tab, 20, 19999) == 0 and shape(tab, ".shade-5") == ""
}

test "Space shows a step's heat map, and hides it again" {
  tab = open_with(round_season())
  tab.press_in("Cut 1", "space")
  expect tab.count(css(".heat-map")) == 1 and tab.texts(css(".date")) == ["Nov 26"]
  tab.press("space")
  expect tab.count(css(".heat-map")) == 0 and tab.count(css(".suggested")) == 1
}

test "the keyboard gets the same map as the mouse, for each step and after it has moved" {
  step = each("Opening price", "Cut 1", "Cut 2")
  tab = open_with(round_season())
  tab.press_in(step, "space")
  tab.press("down")
  by_keyboard = all_cells(tab)
  tab.press("tab")
  expect tab.count(css(".heat-map")) == 0

  tab.hover(step)
  tab.pointer_down()
  expect all_cells(tab) == by_keyboard
}

test "the map goes with a step that's removed, and doesn't come back with it" {
  tab = open_with(round_season())
  tab.press_in("Cut 2", "space")
  tab.press("delete")
  expect tab.count(css(".heat-map")) == 0
  tab.press("ctrl+z")
  expect tab.is_visible("Cut 2") and tab.count(css(".heat-map")) == 0
}

test "the floor has its row of cells, so the best place isn't left off the map" {
  var season = Preset.overbought.season()
  season.stairs = stairs_of([(0, 200), (20, 154)]).under(Rules { floor: 151.25, min_days: 7 })
  tab = open_with(season)
  expect tab.is_visible(
    "Bring the Nov 26 cut forward to Nov 13, and make it $151.25 instead of $154.00."
  )
  tab.press_in("Cut 1", "space")
  expect shade_at(tab, 7, 15125) == 5
}
