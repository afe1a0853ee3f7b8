import test_tabs { becomes_true, css, open_tab, wait }
import ./examples { round_season, stairs_of }
import ./pages { hold, margin, open_with, shape }

with test_tabs

// All 500 would sell at $200, and the cut sells 314 of them for $40 less.
fn needless_cut() -> Season {
  Season { ..round_season(units: 500), stairs: stairs_of([(0, 200), (20, 160)]) }
}

test "the advice says what it will do, and applying it does just that" {
  tab = open_with(needless_cut())
  expect tab.texts(css(".advice > p")) == ["Drop the Nov 26 cut.", "+$12,560.00 of margin"]
  expect tab.texts(css(".advice dd"))
    == ["$52,440.00 → $65,000.00", "Dec 3 → Dec 25", "0", "850 → 60"]
  expect shape(tab, ".suggested") == "M 0 20000 H 56"

  tab.click("Apply")
  expect margin(tab) == "$65,000.00" and shape(tab, ".stairs") == "M 0 20000 H 56"
  expect tab.is_visible("No single change helps.") and tab.count(css(".suggested")) == 0

  tab.click("Undo")
  expect margin(tab) == "$52,440.00" and tab.is_visible("Drop the Nov 26 cut.")
}

test "advice can't be applied in the middle of a drag, and is worked out again after it" {
  tab = open_with(needless_cut())
  hold(tab, "Cut 1", ".prices", 25.0, 16000.0)
  expect tab.is_disabled("Apply") and tab.count(css(".suggested")) == 0
  tab.pointer_up()
  expect tab.is_enabled("Apply") and tab.is_visible("Drop the Dec 1 cut.")
}

test "each piece of advice in turn delivers the margin and the staircase that it showed" {
  tab = open_tab("/")
  for _ in 0..3 {
    (before, promise) = (margin(tab), tab.texts(css(".advice dd"))[0])
    suggested = shape(tab, ".suggested")
    tab.click("Apply")
    expect promise == "{before} → {margin(tab)}" and shape(tab, ".stairs") == suggested
  }
}

test "Keep applying goes on until no single change helps" {
  tab = open_tab("/")
  tab.click("Keep applying")
  expect tab.is_visible("Stop")
  expect becomes_true(30s, () => tab.is_visible("No single change helps."))

  // It has stopped, so it doesn't take back the next change that's made by hand.
  tab.press_in("Opening price", "up")
  chosen = shape(tab, ".stairs")
  wait(5s)
  expect shape(tab, ".stairs") == chosen
}

test "Keep applying stops as soon as the planner steps in" {
  tab = open_tab("/")
  tab.click("Keep applying")
  wait(100ms)
  match each("stop", "undo", "grab", "escape") {
    "stop" => tab.click("Stop")
    "undo" => tab.click("Undo")
    "grab" => tab.click("Cut 1")
    else => tab.press("escape")
  }

  stopped_at = margin(tab)
  wait(5s)
  expect margin(tab) == stopped_at and tab.is_visible("Keep applying")
}

test "the advice foretells the leftovers" {
  tab = open_with(round_season())
  promise = tab.texts(css(".advice dd"))[2]
  tab.click("Apply")
  expect "{promise} units" == "260 → {tab.texts(css(".summary .leftovers dd"))[0]}"
}
