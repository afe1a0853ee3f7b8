import test_tabs { css, open_tab }
import ./pages { choose_example, enter, margin, saved }

with test_tabs

test "a new change after an Undo discards what could have been redone" {
  tab = open_tab("/")
  tab.press_in("Cut 2", "backspace")
  expect tab.texts(css(".ticket")) == ["$189.99", "$149.99", "$89.99"]
  expect margin(tab) == "$101,424.00"
  tab.click("Undo")
  expect tab.is_enabled("Redo")
  tab.click("Cuts later")
  expect margin(tab) == "$96,049.00" and tab.is_disabled("Redo")
}

test "Undo brings back a replaced season after a thousand more changes, and Redo reaches the last" {
  set_time_limit(4m)
  week = "Shoppers in the week of Nov 6"
  tab = open_tab("/")
  enter(tab, "Cut 1 in dollars", "142.50")
  choose_example(tab, "Overbought")
  tab.click("Open it")

  // Each change starts a search for a suggestion, and this floor leaves it nothing to try.
  enter(tab, "Price floor, $", "200")
  last = saved(tab)
  tab.focus(week)
  for _ in 0..500 {
    tab.press("down")
    tab.press("up")
  }

  for _ in 0..1000 { tab.press("ctrl+z") }
  expect saved(tab) == last
  for expected in ["$80,136.29", "$93,472.33", "$94,969.00"] {
    tab.press("ctrl+z")
    expect margin(tab) == expected
  }

  tab.press("ctrl+z")
  for _ in 0..1002 { tab.press("ctrl+shift+z") }
  expect tab.attribute(week, "aria-valuetext") == "575"
  tab.click("Redo")
  expect saved(tab) == last and tab.is_disabled("Redo")
}
