import test_tabs { BrowserTab, css, open_tab }
import ./pages { advice_in, confirm_sales, enter, margin, open_with, sales_box }
import ./samples { slow_fortnight, slow_season, three_weeks }

with test_tabs

const match_button = "Match traffic to sales"
const cap_notice = "Some weeks were capped at 3,000 shoppers."

fn pace_in(tab: BrowserTab) -> List<Text> { tab.texts(css(".pace dd")) }
fn weeks(tab: BrowserTab) -> Text { tab.texts(css(".traffic .visitors")).join(" ") }

test "the pace follows the sales that are entered" {
  tab = open_tab("/")
  expect pace_in(tab) == ["0", "0", "—"] and tab.is_disabled(match_button)
  confirm_sales(tab, [6, 6, 6, 6, 6, 6, 6, 7, 5, 5, 6, 5, 5, 5])
  expect pace_in(tab) == ["80", "80", "100%"]
  confirm_sales(tab, three_weeks)
  expect pace_in(tab) == ["271", "322", "84.2%"] and margin(tab) == "$92,144.00"
  expect tab.is_visible("Today is Nov 27, and 21 days are closed.")
}

test "matching scales every week, and is one step to undo" {
  tab = open_tab("/")
  confirm_sales(tab, slow_fortnight)
  expect margin(tab) == "$93,619.00" and pace_in(tab) == ["62", "80", "77.5%"]

  tab.click(match_button)
  expect weeks(tab) == "543 659 1,473 1,163 969 1,318 1,783 736" and not tab.is_visible(cap_notice)
  expect margin(tab) == "$81,909.00" and pace_in(tab) == ["62", "62", "100%"]
  expect advice_in(tab) == ["Drop the Dec 25 cut.", "+$7,000.00 of margin"]

  tab.click("Undo")
  expect margin(tab) == "$93,619.00"
  tab.click("Undo")
  expect margin(tab) == "$94,969.00" and tab.value(sales_box) == "" and tab.is_disabled("Undo")
}

test "matching says so if it caps a week" {
  tab = open_tab("/")
  confirm_sales(tab, List.filled(7, 12))
  expect pace_in(tab) == ["84", "42", "200%"]
  tab.click(match_button)
  expect weeks(tab) == "1,400 1,700 3,000 3,000 2,500 3,000 3,000 1,900"
    and tab.is_visible(cap_notice)
}

test "there's no matching once actual sales have used up the shipment" {
  tab = open_with(slow_season())
  expect tab.is_enabled(match_button)
  enter(tab, "Units", "62")
  expect tab.is_disabled(match_button) and tab.is_visible("Actual sales have used up the shipment.")
}
