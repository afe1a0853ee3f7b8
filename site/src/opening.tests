import json
import test_tabs { css, open_tab, role, wait }
import ./export
import ./pages { choose_example, margin, open_with, saved }
import ./samples { round_season }

with test_tabs

test "an example replaces the season, and Undo brings it back" {
  tab = open_with(round_season())
  choose_example(tab, "Overbought")
  expect tab.is_visible("Open “Overbought”?")
  tab.click("Open it")
  expect tab.is_focused("Examples")
  expect tab.texts(css(".ticket")) == ["$179.99", "$139.99", "$99.99"]
  expect tab.value("Units") == "3200" and tab.value("Price floor, $") == "60.00"
  tab.click("Undo")
  expect margin(tab) == "$117,160.00"
}

test "looking at an example and reloading doesn't cost the planner her season" {
  tab = open_with(round_season())
  choose_example(tab, "Overbought")
  tab.reload()
  expect margin(tab) == "$117,160.00"
}

test "one example opens over another without a question" {
  tab = open_tab("/")
  for (title, units) in [("Overbought", "3200"), ("Deal hunters", "2600")] {
    choose_example(tab, title)
    expect tab.value("Units") == units
  }
}

test "a link asks before it replaces a saved season" {
  (answer, expected) = each(("Keep mine", "$117,160.00"), ("Open it", "$52,440.00"))
  tab = open_with(round_season())
  tab.visit("/#{export.fragment(round_season(units: 500))}")
  expect tab.is_visible("Open the shared season?")
  tab.click(answer)
  expect margin(tab) == expected and not tab.address().contains("season")
}

test "a link that's opened in a new tab asks too" {
  tab = open_with(round_season())
  other = open_tab("/#{export.fragment(round_season(units: 500))}")
  expect other.is_visible("Open the shared season?") and margin(tab) == "$117,160.00"
}

test "no link or example replaces the planner's own work until she agrees" {
  set_time_limit(120s)
  example = Preset.all[each(0..Preset.all.size)]
  (is_link, answer) = (each(true, false), each("Keep mine", "Open it"))

  // One changed figure is enough to make an example her own.
  var mine = example.season()
  mine.shipment.units += 1
  tab = open_with(mine)
  if is_link {
    tab.visit("/#{export.fragment(example.season())}")
  } else {
    choose_example(tab, example.title)
  }

  expect saved(tab) == json.encode(mine) and tab.count(role(:dialog)) == 1
  tab.click(answer)
  kept = if answer == "Open it" { example.season() } else { mine }
  expect saved(tab) == json.encode(kept) and tab.count(role(:dialog)) == 0
}

test "the question says that a reload or another tab's change ends Undo" {
  tab = open_with(round_season())
  choose_example(tab, "Overbought")
  expect tab.has_text(
    css("dialog"),
    "until you close or reload this page, or make a change in another tab",
  )
}

test "the question's title is clear of its text" {
  tab = open_with(round_season())
  choose_example(tab, "Overbought")
  wait(1s)
  expect not tab.bounding_box(css("dialog h2")).overlaps(tab.bounding_box(css("dialog p")))
}
