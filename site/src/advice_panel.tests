import test_tabs { css, open_tab }
import ./examples { round_season, stairs_of }
import ./pages { hold, margin, open_with, shape }

with test_tabs

// All 500 would sell at $200, and the cut sells 314 of them for $40 less.
fn needless_cut() -> Season {
  Season { ..round_season(units: 500), stairs: stairs_of([(0, 200), (20, 160)]) }
}

test "the advice says what it will do, and applying it does just that" {
  tab = open_with(needless_cut())
  expect tab.texts(css(".advice > p")) == ["Drop the Nov 26 cut.", "+$12,560.00 of margin"]
  expect tab.texts(css(".advice dd")) == ["$52,440.00 → $65,000.00", "Dec 3 → Dec 25", "0"]
  expect shape(tab, ".suggested") == "M 0 20000 H 56"

  tab.click("Apply")
  expect margin(tab) == "$65,000.00" and shape(tab, ".stairs") == "M 0 20000 H 56"
  expect tab.is_visible("No single change helps.") and tab.count(css(".suggested")) == 0

  tab.click("Undo")
  expect margin(tab) == "$52,440.00" and tab.is_visible("Drop the Nov 26 cut.")
}

test "advice can't be applied in the middle of a drag, and is worked out again after it" {
  tab = open_with(needless_cut())
  hold(tab, "Cut 1", ".prices", 25.0, 16000.0)
  expect tab.is_disabled("Apply") and tab.count(css(".suggested")) == 0
  tab.pointer_up()
  expect tab.is_enabled("Apply") and tab.is_visible("Drop the Dec 1 cut.")
}

test "each piece of advice in turn delivers the margin and the staircase that it showed" {
  tab = open_tab("/")
  for _ in 0..3 {
    (before, promise) = (margin(tab), tab.texts(css(".advice dd"))[0])
    suggested = shape(tab, ".suggested")
    tab.click("Apply")
    expect promise == "{before} → {margin(tab)}" and shape(tab, ".stairs") == suggested
  }
}
