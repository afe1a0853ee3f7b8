import test_tabs { becomes_true, css, open_tab, wait }
import ./pages { along, hold_out_slider, margin, open_with, stairs_in }
import ./presets { Preset }
import ./samples { slow_season }

with test_tabs

test "Keep applying goes on until no single change helps" {
  tab = open_tab("/")
  tab.click("Keep applying")
  expect tab.is_visible("Stop")
  expect becomes_true(30s, () => tab.is_visible("No single change helps."))

  // It has stopped, so it doesn't take back the next change that's made by hand.
  tab.press_in("Opening price", "up")
  chosen = stairs_in(tab)
  wait(5s)
  expect stairs_in(tab) == chosen
}

test "Keep applying leaves the closed days' prices alone" {
  tab = open_with(slow_season().with_sales(List.filled(21, 5)))
  tab.click("Keep applying")
  expect becomes_true(1m, () => tab.is_visible("No single change helps."))
  expect stairs_in(tab).starts_with("M 0 18999 H 18 V 14999 H ")
  expect tab.is_enabled("Undo") and tab.has_text(css(".advice"), "on every open day")
}

test "Keep applying starts from the typing that it confirms" {
  tab = open_tab("/")
  tab.type("Cut 1 in dollars", "142.50")
  tab.click("Keep applying")
  wait(100ms)
  expect margin(tab) == "$106,480.70" and tab.is_visible("Stop")
}

test "Keep applying stops as soon as the planner steps in" {
  tab = open_tab("/")
  tab.click("Keep applying")
  wait(100ms)
  match each("stop", "undo", "grab", "escape") {
    "stop" => tab.click("Stop")
    "undo" => tab.click("Undo")
    "grab" => tab.click("Cut 1")
    else => tab.press("escape")
  }

  stopped_at = margin(tab)
  wait(5s)
  expect margin(tab) == stopped_at and tab.is_visible("Keep applying")
}

test "Keep applying changes no step while one of that step's controls has the focus" {
  control = each("Cut 3", "Cut 3 in dollars", "Day of cut 3", "Remove cut 3")
  tab = open_tab("/")
  tab.click("Keep applying")
  wait(100ms)
  expect tab.is_visible("Stop")
  tab.focus(control)
  stopped_at = stairs_in(tab)
  wait(5s)
  expect stairs_in(tab) == stopped_at and tab.is_visible("Keep applying")
}

test "a price that's typed during Keep applying goes to the cut that it was typed for" {
  tab = open_tab("/")
  tab.click("Keep applying")
  wait(100ms)
  expect tab.value("Day of cut 3") == "49"
  tab.type("Cut 3 in dollars", "100")
  wait(3s)
  tab.press("enter")
  expect stairs_in(tab).ends_with("H 49 V 10000 H 56")
}

test "a slider stops Keep applying as soon as it's moved" {
  tab = open_with(Preset.too_deep.season())
  tab.click("Keep applying")
  tab.point_at(hold_out_slider, 200.0, 8.0)
  tab.pointer_down()
  expect tab.is_visible("Keep applying") and not tab.is_visible("Stop")
}

test "a finger that only rests on a slider's thumb leaves Keep applying running" {
  tab = open_with(Preset.too_deep.season())
  tab.click("Keep applying")
  tab.finger_down(hold_out_slider, along(tab, hold_out_slider, 30), 8.0)
  before = margin(tab)
  wait(1s)
  reached = margin(tab)
  if each(true, false) { tab.finger_up() } else { tab.cancel_touch() }
  expect reached != before and margin(tab) == reached and tab.is_visible("Stop")
}
