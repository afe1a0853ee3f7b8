import test_tabs { css, open_tab, role, wait }
import ./pages { choose_example, margin, open_with }
import ./samples { round_season }

with test_tabs

test "an example replaces the season, and Undo brings it back" {
  tab = open_with(round_season())
  choose_example(tab, "Overbought")
  expect tab.is_visible("Open “Overbought”?")
  tab.click("Open it")
  expect tab.is_focused("Examples")
  expect tab.texts(css(".ticket")) == ["$179.99", "$139.99", "$99.99"]
  expect tab.value("Units") == "3200" and tab.value("Price floor, $") == "60.00"
  tab.click("Undo")
  expect margin(tab) == "$117,160.00"
}

test "an icon button says what it does when the pointer rests on it" {
  tab = open_with(round_season())
  tab.press_in("Cut 1", "right")
  tab.hover("Undo")
  wait(2s)
  expect tab.texts(role(:tooltip)) == ["Undo"]
}

test "looking at an example and reloading doesn't cost the planner her season" {
  tab = open_with(round_season())
  choose_example(tab, "Overbought")
  tab.reload()
  expect margin(tab) == "$117,160.00"
}

test "one example opens over another without a question" {
  tab = open_tab("/")
  for (title, units) in [("Overbought", "3200"), ("Deal hunters", "2600")] {
    choose_example(tab, title)
    expect tab.value("Units") == units
  }
}

test "the question's title is clear of its text" {
  tab = open_with(round_season())
  choose_example(tab, "Overbought")
  wait(1s)
  expect not tab.bounding_box(css("dialog h2")).overlaps(tab.bounding_box(css("dialog p")))
}

test "the question says that a reload or another tab's change ends Undo" {
  tab = open_with(round_season())
  choose_example(tab, "Overbought")
  expect tab.has_text(
    css("dialog"),
    "until you close or reload this page, or make a change in another tab",
  )
}
