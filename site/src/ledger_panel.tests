import test_tabs { BrowserTab, css }
import ./pages { enter, open_with, stairs_in }
import ./samples { round_season, slow_season, three_weeks }

with test_tabs

fn cells_in(tab: BrowserTab, column: Int) -> List<Text> {
  tab.texts(css(".ledger tbody td:nth-child({column})"))
}

test "the ledger lists each step, and its totals lead to the shipment and the margin" {
  tab = open_with(round_season())
  expect cells_in(tab, 1) == ["Opening price", "Cut 1", "Cut 2"]
  expect cells_in(tab, 4) == ["20", "20", "16"]
  expect cells_in(tab, 5) == ["186", "642", "912"]
  expect cells_in(tab, 6) == ["0", "84", "112"]
  expect cells_in(tab, 7) == ["$37,200.00", "$102,720.00", "$109,440.00"]
  expect tab.texts(css(".totals .sum div")) == [
    "Sold 1,740",
    "Left at New Year 260",
    "Shipment 2,000",
    "Revenue $249,360.00",
    "Clearance of 260 at $30.00 +$7,800.00",
    "Cost of 2,000 at $70.00 −$140,000.00",
    "Margin $117,160.00",
  ]
}

test "a price can be typed to the cent, and a day picked from those that are allowed" {
  tab = open_with(round_season())
  enter(tab, "Cut 1 in dollars", "157.37")
  tab.type("Day of cut 1", "Dec 1")
  expect stairs_in(tab) == "M 0 20000 H 25 V 15737 H 40 V 12000 H 56"
  offered = tab.texts(css("[aria-label='Day of cut 1'] option"))
  expect offered.first() == "Nov 13" and offered.last() == "Dec 9"
}

test "a price that breaks a rule is turned down, with the reason" {
  (field, text, reason) = each(
    ("Cut 2 in dollars", "79.99", "That's under the floor of $80.00."),
    ("Cut 1 in dollars", "120", "It has to be more than the $120.00 that comes after it."),
    ("Cut 1 in dollars", "200", "It has to be less than the $200.00 that comes before it."),
    ("Opening price in dollars", "250", "The demand curve only goes up to $200.00."),
  )
  tab = open_with(round_season())
  before = tab.value(field)
  enter(tab, field, text)
  expect tab.is_visible(reason) and tab.value(field) == before and tab.is_disabled("Undo")
}

test "cuts can be removed until only the opening price is left" {
  tab = open_with(round_season())
  tab.click("Remove cut 1")
  expect stairs_in(tab) == "M 0 20000 H 40 V 12000 H 56"
  expect tab.value("Cut 1 in dollars") == "120.00" and tab.value("Day of cut 1") == "40"
  tab.click("Remove cut 1")
  expect cells_in(tab, 7) == ["$112,000.00"] and tab.count(css(".ledger tbody button")) == 0
}

test "the totals show a loss as one" {
  expect open_with(round_season(units: 5000)).texts(css(".totals .money div")).last()
    == "Margin −$2,840.00"
}

test "the ledger covers closed and open days, and a locked step's row can't be changed" {
  tab = open_with(slow_season().with_sales(three_weeks))
  expect cells_in(tab, 5)[0] == "100" and cells_in(tab, 7)[0] == "$18,999.00"
  expect cells_in(tab, 6)[..2] == ["0", "0"]
  for field in ["Opening price in dollars", "Cut 1 in dollars", "Day of cut 1"] {
    expect tab.is_disabled(field)
  }

  expect tab.count(css(".ledger .lock")) == 2 and not tab.is_visible("Remove cut 1")
  expect tab.is_enabled("Cut 2 in dollars") and tab.is_visible("Remove cut 2")
}

test "only open days are offered for a cut" {
  offered = open_with(slow_season()).texts(css("[aria-label='Day of cut 1'] option"))
  expect offered.first() == "Nov 20" and offered.last() == "Dec 6"
}
