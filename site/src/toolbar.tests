import test_tabs { css, role, wait }
import ./examples { round_season }
import ./pages { margin, open_with }

with test_tabs

test "an example replaces the season, and Undo brings it back" {
  tab = open_with(round_season())
  tab.click("Examples")
  tab.click("Overbought")
  expect tab.texts(css(".ticket")) == ["$179.99", "$139.99", "$99.99"]
  expect tab.value("Units") == "3200" and tab.value("Price floor, $") == "60.00"
  tab.click("Undo")
  expect margin(tab) == "$117,160.00"
}

test "an icon button says what it does when the pointer rests on it" {
  tab = open_with(round_season())
  tab.press_in("Cut 1", "right")
  tab.hover("Undo")
  wait(2s)
  expect tab.texts(role(:tooltip)) == ["Undo"]
}

test "looking at an example and reloading doesn't cost the planner her season" {
  tab = open_with(round_season())
  tab.click("Examples")
  tab.click("Overbought")
  tab.reload()
  expect margin(tab) == "$117,160.00"
}
