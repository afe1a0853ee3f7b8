import test_tabs { BrowserTab, css }
import ./pages {
  along, come_back_slider, hold_out_slider, margin, open_with, patience_slider, point_along, slide,
}
import ./presets { Preset }
import ./samples { round_season }
import ./season { Shipment }

with test_tabs

fn bill(tab: BrowserTab) -> List<Text> { tab.texts(css(".waiting-panel dd")) }

fn expect_first_screen(tab: BrowserTab) {
  expect [come_back_slider, hold_out_slider, patience_slider].map(slider => tab.value(slider))
    == ["35", "30", "10"]
  expect tab.texts(css(".waiting-panel strong")) == ["35%", "30%", "10 days"]
  expect margin(tab) == "$94,969.00" and tab.is_disabled("Undo")
}

fn drop_a_slide(slider: Str, key: Str) -> BrowserTab {
  tab = open_with(Preset.too_deep.season())
  slide(tab, slider, 30, 62)
  expect margin(tab) != "$94,969.00"
  tab.press(key)
  expect_first_screen(tab)
  point_along(tab, slider, 70)
  expect_first_screen(tab)
  tab.pointer_up()
  expect_first_screen(tab)
  tab
}

// The bill

test "the bill leads from a season without waiting to the real margin" {
  expect bill(open_with(round_season()))
    == ["$104,000.00", "+$15,400.00", "−$2,240.00", "$117,160.00"]
}

test "each slider changes its own line of the bill" {
  tab = open_with(round_season())
  tab.type(hold_out_slider, "100")
  expect bill(tab) == ["$104,000.00", "+$15,400.00", "−$11,200.00", "$108,200.00"]
  tab.type(come_back_slider, "100")
  expect bill(tab) == ["$104,000.00", "+$30,800.00", "−$11,200.00", "$123,600.00"]
  tab.type(patience_slider, "0")
  expect bill(tab) == ["$104,000.00", "$0.00", "$0.00", "$104,000.00"]
  expect tab.texts(css(".waiting-panel strong")) == ["100%", "100%", "0 days"]
}

test "a loss is shown as one, and so are comebacks who pay less than clearance would" {
  var season = round_season()
  season.shipment = Shipment { units: 2000, cost: 200, clearance: 150 }

  // Seventy come back for $10 over clearance, and seventy for $30 under it.
  expect bill(open_with(season)) == ["−$108,000.00", "−$1,400.00", "−$2,240.00", "−$111,640.00"]
}

// Saving a slide

test "a slide is one step to undo" {
  tab = open_with(round_season())
  tab.point_at(hold_out_slider, 100.0, 8.0)
  tab.pointer_down()
  tab.point_at(hold_out_slider, 200.0, 8.0)
  expect margin(tab) != "$117,160.00"
  tab.point_at(hold_out_slider, 250.0, 8.0)
  tab.pointer_up()
  tab.click("Undo")
  expect tab.value(hold_out_slider) == "20" and tab.is_disabled("Undo")
}

test "a slider takes the arrow keys, and each is saved" {
  tab = open_with(round_season())
  tab.press_in(hold_out_slider, "right")
  tab.reload()
  expect tab.value(hold_out_slider) == "21"
}

test "a slide that's let go away from its slider ends there, even if it changed nothing" {
  tab = open_with(Preset.too_deep.season())
  tab.press_in(hold_out_slider, "right")
  slide(tab, hold_out_slider, 31, 62)
  tab.point_at(hold_out_slider, 104.0, -100.0)
  tab.pointer_up()
  expect tab.value(hold_out_slider) == "31"
  tab.press("ctrl+z")
  expect_first_screen(tab)
}

test "a slide that takes the focus from a field saves what was typed, and goes on" {
  tab = open_with(Preset.too_deep.season())
  tab.type("Cost each, $", "73.50")
  slide(tab, hold_out_slider, 50, 62)
  tab.pointer_up()
  expect margin(tab) == "$84,579.00"
  tab.click("Undo")
  expect tab.value(hold_out_slider) == "30" and margin(tab) == "$93,369.00"
}

test "moving the focus off a held slider saves the slide so far, as a step of its own" {
  tab = open_with(Preset.too_deep.season())
  slide(tab, hold_out_slider, 30, 62)
  tab.press("tab")
  point_along(tab, hold_out_slider, 80)
  tab.pointer_up()
  expect margin(tab) == "$79,774.00"
  tab.click("Undo")
  expect tab.value(hold_out_slider) == "62" and margin(tab) == "$86,179.00"
}

test "Cuts later takes a slide that a finger still holds into its own step" {
  tab = open_with(Preset.too_deep.season())
  tab.finger_down(hold_out_slider, along(tab, hold_out_slider, 30), 8.0)
  tab.finger_move(hold_out_slider, along(tab, hold_out_slider, 62), 8.0)
  expect tab.value(hold_out_slider) == "62" and margin(tab) == "$86,179.00"
  tab.click("Cuts later")
  expect margin(tab) == "$87,229.00"
  tab.finger_up()
  expect margin(tab) == "$87,229.00"
  tab.click("Undo")
  expect_first_screen(tab)
}

// Dropping a slide

test "Escape drops a slide, and the rest of it is ignored" {
  set_time_limit(120s)
  tab = drop_a_slide(each(come_back_slider, hold_out_slider, patience_slider), "escape")
  tab.reload()
  expect_first_screen(tab)
}

test "Undo drops a slide, and the next arrow key is saved" {
  tab = drop_a_slide(hold_out_slider, "ctrl+z")
  tab.press("right")
  expect tab.value(hold_out_slider) == "31" and margin(tab) == "$94,859.00"
  tab.reload()
  expect tab.value(hold_out_slider) == "31" and margin(tab) == "$94,859.00"
}

test "a slide that's interrupted by a call leaves no trace" {
  tab = open_with(round_season())
  tab.finger_down(hold_out_slider, 66.0, 8.0)
  tab.finger_move(hold_out_slider, 200.0, 8.0)
  expect margin(tab) != "$117,160.00"
  tab.cancel_touch()
  expect tab.value(hold_out_slider) == "20"
    and margin(tab) == "$117,160.00"
    and tab.is_enabled("Apply")
}

test "a finger that lands on a slider and scrolls the page leaves it as it was" {
  tab = open_with(round_season())
  tab.resize(390, 800)
  tab.finger_down(hold_out_slider, 200.0, 8.0)
  tab.finger_move(hold_out_slider, 200.0, -150.0)
  tab.finger_up()
  expect tab.value(hold_out_slider) == "20" and tab.is_disabled("Undo")
}

test "a finger that only lands on a slider's track can be dropped too" {
  tab = open_with(Preset.too_deep.season())
  tab.finger_down(hold_out_slider, 200.0, 8.0)
  expect margin(tab) != "$94,969.00"
  tab.press("escape")
  tab.finger_up()
  expect_first_screen(tab)
}

test "the slide after a dropped one is one step to undo" {
  tab = drop_a_slide(hold_out_slider, "escape")
  slide(tab, hold_out_slider, 30, 62)
  tab.pointer_up()
  expect tab.value(hold_out_slider) == "62" and margin(tab) == "$86,179.00"
  tab.click("Undo")
  expect_first_screen(tab)
}

test "an arrow key works while a dropped slide is still held, and doesn't bring the slide back" {
  tab = open_with(Preset.too_deep.season())
  slide(tab, hold_out_slider, 30, 62)
  tab.press("escape")
  tab.press("right")
  point_along(tab, hold_out_slider, 70)
  tab.pointer_up()
  expect tab.value(hold_out_slider) == "31" and margin(tab) == "$94,859.00"
  tab.click("Undo")
  expect_first_screen(tab)
}

test "a screen reader, which sends no key or press, can set a slider after a dropped slide" {
  tab = drop_a_slide(hold_out_slider, "escape")
  tab.type(hold_out_slider, "62")
  tab.reload()
  expect margin(tab) == "$86,179.00"
}
