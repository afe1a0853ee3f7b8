import test_tabs { BrowserTab, css }
import ./pages { hold, open_with, point_in, shape }
import ./presets { Preset }
import ./samples { StairsParts, needless_cut, round_season, season_of, stairs_of }
import ./staircase { Rules }

with test_tabs

fn all_cells(tab: BrowserTab) -> List<Text> {
  List.filled_by(6, shade => shape(tab, ".shade-{shade}"))
}

fn shade_at(tab: BrowserTab, day: Int, cents: Int) -> Int? {
  all_cells(tab).find_where(cells => cells.contains("M {day} {cents} "))
}

test "a held step shows where it may go, and where that pays" {
  // All 500 would sell at $200, so the less that this cut does, the better.
  tab = open_with(needless_cut())
  hold(tab, "Cut 1", ".prices", 30.0, 18000.0)
  expect shade_at(tab, 20, 19999) == 5 and shade_at(tab, 20, 16499) == 1
  expect shade_at(tab, 20, 15999) == 0 and shade_at(tab, 7, 8499) == 0
  expect shade_at(tab, 6, 15999) is none and shade_at(tab, 20, 7999) is none
  tab.pointer_up()
  expect tab.count(css(".heat-map")) == 0
}

test "a new cut is green only where it beats having no cut" {
  tab = open_with(season_of([(0, 200)], units: 500))
  point_in(tab, ".prices", 20.0, 12000.0)
  tab.pointer_down()
  expect shade_at(tab, 20, 19999) == 0 and shape(tab, ".shade-5") == ""
}

test "Space shows a step's heat map, and hides it again" {
  tab = open_with(round_season())
  tab.press_in("Cut 1", "space")
  expect tab.count(css(".heat-map")) == 1 and tab.texts(css(".date")) == ["Nov 26"]
  tab.press("space")
  expect tab.count(css(".heat-map")) == 0 and tab.count(css(".suggested")) == 1
}

test "the keyboard gets the same map as the mouse, for each step and after it has moved" {
  step = each("Opening price", "Cut 1", "Cut 2")
  tab = open_with(round_season())
  tab.press_in(step, "space")
  tab.press("down")
  by_keyboard = all_cells(tab)
  tab.press("tab")
  expect tab.count(css(".heat-map")) == 0

  tab.hover(step)
  tab.pointer_down()
  expect all_cells(tab) == by_keyboard
}

test "the map goes with a step that's removed, and doesn't come back with it" {
  tab = open_with(round_season())
  tab.press_in("Cut 2", "space")
  tab.press("delete")
  expect tab.count(css(".heat-map")) == 0
  tab.press("ctrl+z")
  expect tab.is_visible("Cut 2") and tab.count(css(".heat-map")) == 0
}

test "the floor has its row of cells, so the best place isn't left off the map" {
  var season = Preset.overbought.season()
  season.stairs = stairs_of([(0, 200), (20, 154)], rules: Rules { floor: 151.25, min_days: 7 })
  tab = open_with(season)
  expect tab.is_visible(
    "Bring the Nov 26 cut forward to Nov 13, and make it $151.25 instead of $154.00."
  )
  tab.press_in("Cut 1", "space")
  expect shade_at(tab, 7, 15125) == 5 and all_cells(tab) == shapes(season, 1, margin_of(season))
}

test "a step's map begins at today, and a locked step has none" {
  tab = open_with(round_season().with_sales(List.filled(30, 10)))
  tab.press_in("Cut 2", "space")
  expect shade_at(tab, 30, 11999) is not none and shade_at(tab, 29, 11999) is none
  tab.press_in("Cut 1", "space")
  expect tab.count(css(".heat-map")) == 0
}

// A cell as it's drawn, with its bottom and top in cents.
data Drawn { day: Int, cents: Int, shade: Int, bottom: F64, top: F64 }

fn drawn_cells(paths: [Text]) -> List<Drawn> {
  var found = List<Drawn>()
  for shade, path in paths {
    for cell in path.split('Z') {
      if cell.is_blank() { continue }
      [day, cents, _, offset, _, height, _] =
        cell.words().list().filter_map(word => word.to_float()) else panic("that isn't a cell")
      found.push(Drawn {
        day: day.to_int() else panic("that isn't a day"),
        cents: cents.to_int() else panic("that isn't a price"),
        shade,
        bottom: cents + offset,
        top: cents + offset + height,
      })
    }
  }

  found.sorted_by(cell => (cell.day, cell.cents))
}

test "any step's map draws each open place once, in its shade, and no two cells overlap" (
  parts: StairsParts,
  pick: u8,
) {
  season = parts.in_round_season()
  index = Int(pick) % season.stairs.steps.size
  drawn = drawn_cells(shapes(season, index, margin_of(season)))
  expect drawn.map(cell => (cell.day, cell.cents, cell.shade))
    == prospects.for_step(season, index, margin_of(season))
      .map(place => (Int(place.step.day), place.step.price.units, place.shade))
      .sorted()
  for i, cell in drawn {
    expect cell.bottom < F64(cell.cents) < cell.top
    if drawn.get(i + 1) is some(next) and next.day == cell.day { expect cell.top <= next.bottom }
  }
}
