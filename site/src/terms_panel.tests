import test_tabs { css, open_tab }
import ./pages { confirm_sales, enter, margin, open_with, stairs_in }
import ./samples { round_season, slow_fortnight, slow_season, three_weeks }

with test_tabs

const refit_notice = "The staircase was changed to fit the new rule."

test "the shipment's size, cost and clearance each reach the margin" {
  tab = open_with(round_season())
  enter(tab, "Cost each, $", "70.01")
  expect margin(tab) == "$117,140.00"
  enter(tab, "Clearance, $", "0")
  expect margin(tab) == "$109,340.00"
  enter(tab, "Units", "2001")
  expect margin(tab) == "$109,269.99"
}

test "a rule that the staircase keeps already changes nothing else" {
  tab = open_with(round_season())
  enter(tab, "Price floor, $", "120")
  enter(tab, "Days between cuts", "20")
  expect margin(tab) == "$117,160.00" and not tab.is_visible(refit_notice)
}

test "a rule that it breaks moves it, and says so" {
  tab = open_with(round_season())
  enter(tab, "Days between cuts", "25")
  expect tab.is_visible(refit_notice)
  enter(tab, "Price floor, $", "125.50")
  expect stairs_in(tab) == "M 0 20000 H 25 V 16000 H 50 V 12550 H 56"
  tab.click("Undo")
  expect tab.value("Price floor, $") == "80.00"
}

test "the highest floor leaves one step, and no room for a cut" {
  tab = open_tab("/")
  enter(tab, "Price floor, $", "200")
  expect tab.texts(css(".ticket")) == ["$200.00"] and margin(tab) == "$31,905.00"
  expect tab.texts(css(".leftovers dd"))[0] == "1,043 units" and tab.is_disabled("Add a cut")
  expect tab.attribute("Add a cut", "data-tip") == "There's no room for another cut."
}

test "setting one rule leaves the other as it was" {
  tab = open_with(round_season())
  enter(tab, "Price floor, $", "95.50")
  enter(tab, "Days between cuts", "12")
  expect tab.value("Price floor, $") == "95.50"
  enter(tab, "Price floor, $", "96")
  expect tab.value("Days between cuts") == "12"
}

test "an entry that makes no sense is turned down, with a reason" {
  (field, text, reason) = each(
    ("Units", "0", "A shipment is 1 to 20,000 units."),
    ("Cost each, $", "-1", "A unit's cost is from $0 to $200."),
    ("Clearance, $", "201", "Clearance is from $0 to $200."),
    ("Price floor, $", "200.01", "The floor is from $40 to $200."),
    ("Days between cuts", "0", "The gap between cuts is 1 to 28 days."),
  )
  tab = open_with(round_season())
  before = tab.value(field)
  tab.type(field, text)
  tab.press("tab")
  expect tab.has_text(css("body"), reason)
  expect tab.value(field) == before and tab.is_disabled("Undo")
}

test "the shipment can be as small as what has been sold, and no smaller" {
  tab = open_tab("/")
  confirm_sales(tab, slow_fortnight)
  enter(tab, "Units", "61")
  expect margin(tab) == "$93,619.00"
  enter(tab, "Units", "62")
  expect tab.texts(css(".summary dt + dd"))[..2] == ["$7,284.38", "Nov 19"]
}

test "a rule or a shipment that the closed days break is turned down, with the reason" {
  changes_past = "That would change a closed day's price."
  (field, text, reason) = each(
    ("Price floor, $", "150", "{changes_past} The floor can be at most $149.99."),
    ("Days between cuts", "19", "{changes_past} The gap between cuts can be at most 18 days."),
    ("Units", "270", "That's less than the 271 that have already been sold."),
  )
  tab = open_with(slow_season().with_sales(three_weeks))
  before = tab.value(field)
  enter(tab, field, text)
  expect tab.is_visible(reason) and tab.value(field) == before
  expect margin(tab) == "$92,144.00" and tab.is_disabled("Undo")
}

test "a rule that the closed days just keep moves or drops the cuts that are still to come" {
  tab = open_with(slow_season().with_sales(three_weeks))
  enter(tab, "Days between cuts", "18")
  expect stairs_in(tab) == "M 0 18999 H 18 V 14999 H 36 V 11499 H 54 V 8999 H 56"
  expect margin(tab) == "$93,299.00"
  tab.click("Undo")
  enter(tab, "Price floor, $", "149.99")
  expect stairs_in(tab) == "M 0 18999 H 18 V 14999 H 56"
  expect margin(tab) == "$99,121.51" and tab.texts(css(".summary .leftovers dd"))[0] == "251 units"
}
