import test_tabs { BrowserTab, css, open_tab, wait }
import ./pages {
  advice_in, enter, entries, held_dots, hold, margin, open_with, point_in, round_outline, sales_box,
  saved, shape, stairs_in,
}
import ./presets { Preset }
import ./samples { round_season, season_of }

with test_tabs

const not_applied = css(".advice [role=alert]")

fn press_apply(tab: BrowserTab, is_finger: Bool) {
  if is_finger { tab.tap("Apply") } else { tab.click("Apply") }
}

// Pressing a chart

test "a press with Control, or with the other button, picks nothing up" {
  tab = open_with(round_season())
  tab.right_click("Cut 1")
  tab.key_down("ctrl")
  hold(tab, "Cut 1", ".prices", 30.0, 14000.0)
  expect stairs_in(tab) == round_outline
}

test "an entry that's left half done isn't lost to a click on the chart" {
  tab = open_with(round_season())
  tab.type("Units", "2001")
  tab.click("Cut 1")
  expect margin(tab) == "$117,120.00"
}

test "a press keeps to its dot, though it confirms a price that moves the dot away" {
  tab = open_with(round_season())
  enter(tab, "Cut 1 in dollars", "121")
  enter(tab, "Days between cuts", "1")
  tab.type("Day of cut 2", "Nov 29")
  tab.type("Cut 2 in dollars", "80")
  tab.hover("Cut 2")
  tab.pointer_down()
  expect held_dots(tab) == ["Cut 2"] and tab.texts(css(".ticket"))[2] == "$80.00"
}

test "a press on any part of a step does nothing if it confirms a rule that drops the step" {
  set_time_limit(120s)
  (field, text) = each(("Price floor, $", "160"), ("Days between cuts", "28"))
  tab = open_with(round_season())
  tab.type(field, text)
  match each("dot", "ticket", "tread", "riser", "remove") {
    "dot" => tab.hover("Cut 2")
    "ticket" => tab.hover(css(".ticket", text: "$120.00"))
    "tread" => point_in(tab, ".prices", 50.0, 12_000.0)
    "riser" => point_in(tab, ".prices", 40.0, 14_500.0)
    else => tab.hover("Remove cut 2")
  }

  tab.pointer_down()
  expect held_dots(tab) == []
  tab.pointer_up()
  expect tab.texts(css(".ticket")) == ["$200.00", "$160.00"]
}

// Pressing Apply

test "Apply keeps a price that it confirms, and applies nothing until the next press" {
  tab = open_tab("/")
  tab.type("Cut 1 in dollars", "142.50")
  tab.click("Apply")
  expect stairs_in(tab) == "M 0 18999 H 18 V 14250 H 35 V 11499 H 49 V 8999 H 56"
  expect margin(tab) == "$93,472.33"
  expect advice_in(tab) == [
    "Bring the Dec 11 cut forward to Nov 11, and make it $144.99 instead of $114.99.",
    "+$13,008.37 of margin",
    "Nothing was applied, since what you typed changed the season. This is the new suggestion.",
  ]

  tab.click("Apply")
  expect margin(tab) == "$106,480.70" and tab.count(not_applied) == 0
}

test "the reason goes once Enter applies the new suggestion, or Undo takes back the price" {
  tab = open_tab("/")
  tab.type("Cut 1 in dollars", "142.50")
  tab.click("Apply")
  expect margin(tab) == "$93,472.33" and tab.count(not_applied) == 1
  if each(true, false) {
    tab.press("enter")
    expect margin(tab) == "$106,480.70"
  } else {
    tab.click("Undo")
    expect margin(tab) == "$94,969.00" and advice_in(tab)[1] == "+$9,890.00 of margin"
  }

  expect tab.count(not_applied) == 0
}

test "Apply works at once if the typing that it confirms changes nothing" {
  (field, text) = each(
    ("Cut 1 in dollars", "149.99"),
    ("Cut 1 in dollars", "149.990"),
    ("Cut 1 in dollars", "10"),
    ("Units", "many"),
    (sales_box, "5\n4"),
  )
  tab = open_tab("/")
  tab.type(field, text)
  tab.click("Apply")
  expect margin(tab) == "$104,859.00" and tab.count(not_applied) == 0
}

test "whatever field is being typed in, a press applies what it showed, or nothing and says so" {
  set_time_limit(4m)
  is_finger = each(false, true)
  confirmed = open_tab("/", browser: "confirmed")
  for (field, text) in entries.filter(entry => entry.0 != sales_box) {
    // This is the season that the typing makes by itself.
    enter(confirmed, field, text)
    expected = saved(confirmed)
    confirmed.click("Undo")

    tab = open_tab("/", browser: field)
    tab.type(field, text)
    press_apply(tab, is_finger)
    expect saved(tab) == expected
    expect tab.has_text(not_applied, "what you typed")

    shown = shape(tab, ".suggested")
    press_apply(tab, is_finger)
    expect stairs_in(tab) == shown and tab.count(not_applied) == 0
    tab.close()
  }
}

test "typing that was confirmed before the press doesn't hold up Apply" {
  tab = open_tab("/")
  tab.type("Cut 1 in dollars", "142.50")
  tab.hover("Apply")
  tab.press(each("enter", "tab"))
  if each(true, false) { tab.click("Apply") } else { tab.press_in("Apply", "enter") }
  expect margin(tab) == "$106,480.70"
}

test "Apply says why nothing was applied, even if the typing leaves no suggestion" {
  tab = open_with(season_of([(0, 190)], units: 500))
  tab.type("Opening price in dollars", "200")
  tab.hover("Apply")
  tab.pointer_down()
  tab.pointer_up()
  expect tab.is_visible("No single change helps.")
  expect tab.texts(not_applied) == ["Nothing was applied, since what you typed changed the season."]
}

test "Apply makes no change that Keep applying came up with during the press" {
  tab = open_tab("/")
  tab.click("Keep applying")
  wait(100ms)
  tab.hover("Apply")
  tab.pointer_down()
  wait(1s)
  reached = stairs_in(tab)
  tab.pointer_up()
  wait(2s)
  expect stairs_in(tab) == reached and tab.has_text(not_applied, "as you pressed")
}

test "Apply makes no change that Enter brought up while the mouse held it" {
  tab = open_tab("/")
  tab.hover("Apply")
  tab.pointer_down()
  tab.press("enter")
  tab.pointer_up()
  expect margin(tab) == "$104,859.00" and tab.has_text(not_applied, "as you pressed")
}

test "a tap on Apply makes no new change, though another pointer's drag had disabled the button" {
  tab = open_with(Preset.too_deep.season())
  hold(tab, "Cut 1", ".prices", 18.0, 14_999.0)
  tab.finger_down("Apply", 10.0, 10.0)
  point_in(tab, ".prices", 20.0, 14_999.0)
  tab.type("Units", "1700")
  expect tab.is_disabled("Apply")
  tab.finger_up()
  expect tab.is_enabled("Apply") and tab.value("Units") == "1700"
  expect stairs_in(tab) == "M 0 18999 H 20 V 14999 H 35 V 11499 H 49 V 8999 H 56"
}
