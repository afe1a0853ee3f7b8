import test_tabs { open_tab }
import ./pages { copied_link, margin, open_with }
import ./samples { round_season }

with test_tabs

test "a copied link opens the same season for someone else, whose changes outlast a reload" {
  tab = open_with(round_season())
  friend = open_tab(copied_link(tab), browser: "friend")
  expect margin(friend) == "$117,160.00"

  friend.press_in("Cut 1", "right")
  friend.reload()
  expect margin(friend) == "$114,960.00" and not friend.is_visible("Open the shared season?")
}

test "a link that was cut short says so, and changes nothing" {
  tab = open_with(round_season())
  tab.visit("/#{export.fragment(round_season(units: 500)).first_bytes(60)}")
  expect tab.is_visible("That link is damaged, so it wasn't opened.")
  expect margin(tab) == "$117,160.00"
}

test "the download has a row for each day" {
  tab = open_with(round_season(units: 500))
  tab.click("Download CSV")
  rows = tab.downloads()[0].text().lines()
  expect rows.size == 57
  expect rows[0] == "Date,Price,Sold,Came back,Held out,Turned away,Revenue,Left,Status"
  expect rows[21] == "2027-11-26,160.00,114,70,14,0,18240.00,200,forecast"
  expect rows[56] == "2027-12-31,120.00,0,0,0,50,0.00,0,forecast"
}
