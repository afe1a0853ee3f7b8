import json
import test_tabs { BrowserTab, css, open_blank_tab, wait }
import ./pages {
  enter, hold, hold_out_slider, margin, open_with, sales_box, save_unheard, saved, stairs_in,
}
import ./samples { round_season }

with test_tabs

const missed_notice = "Another tab had changed the season, so here it is. Try that again."
const unreadable_notice = "The season that was saved here couldn't be read, so this is an example."

// Reading what was saved

test "a season that was saved before there were closed days opens with none" {
  tab = open_with(round_season(units: 500))
  before = json.encode(round_season()).replace(`,"closed":[]`, "")
  tab.store(:local, "season", before)
  tab.reload()
  expect not before.contains("closed") and margin(tab) == "$117,160.00"
  expect tab.is_visible("No day is closed yet.")
}

test "a saved season that breaks its own floor isn't loaded" {
  tab = open_with(round_season())
  expect tab.texts(css(".ticket")) == ["$200.00", "$160.00", "$120.00"]
  tab.store(:local, "season", json.encode(round_season()).replace("120.00", "79.00"))
  tab.reload()
  expect tab.texts(css(".ticket")) == ["$189.99", "$149.99", "$114.99", "$89.99"]
}

test "the page says so if it shows an example because the saved season can't be read" {
  tab = open_with(round_season())
  tab.store(:local, "season", json.encode(round_season()).first_bytes(100))
  expect margin(tab) == "$117,160.00" and not tab.is_visible(unreadable_notice)
  tab.reload()
  expect tab.is_visible(unreadable_notice)
}

test "a saved season that can't be read is set aside by the next change, and not erased" {
  damaged = json.encode(round_season()).first_bytes(100)
  tab = open_with(round_season())
  tab.store(:local, "season", damaged)
  tab.reload()
  tab.press_in("Cut 1", "right")
  expect tab.stored(:local, "season.unread") == damaged
  tab.reload()
  expect tab.value("Day of cut 1") == "19" and not tab.is_visible(unreadable_notice)
}

// A tab that has missed another's save

test "a key in a tab that has missed another's work doesn't erase it" {
  tab = open_with(round_season())
  save_unheard(tab, round_season(units: 777))
  tab.press_in("Cut 1", "right")
  tab.reload()
  expect tab.value("Units") == "777"
}

test "a tab that hasn't heard that a day has closed can't change its price" {
  tab = open_with(round_season())
  closed = round_season().with_sales([7])
  save_unheard(tab, closed)
  tab.press_in("Opening price", "down")
  expect saved(tab) == json.encode(closed) and tab.value(sales_box) == "7"
}

type Edit =
  | key
  | drag
  | slider
  | field
  | ledger
  | add
  | remove
  | shift
  | apply
  | keep_applying
  | undo
  | redo

fn make(tab: BrowserTab, kind: Edit) {
  match kind {
    :key => tab.press_in("Shoppers in the week of Nov 13", "up")
    :drag => {
      hold(tab, "Cut 1", ".prices", 30.0, 14000.0)
      tab.pointer_up()
    }
    :slider => tab.type(hold_out_slider, "100")
    :field => enter(tab, "Cost each, $", "71")
    :ledger => enter(tab, "Cut 1 in dollars", "150")
    :add => tab.click("Add a cut")
    :remove => tab.click("Remove cut 1")
    :shift => tab.click("Cuts later")
    :apply => tab.click("Apply")
    :keep_applying => tab.click("Keep applying")
    :undo => tab.click("Undo")
    :redo => tab.click("Redo")
  }

  wait(2s)
}

fn expect_saved_unless_behind(kind: Edit, has_missed: Bool) {
  tab = open_with(round_season())

  // These leave something to undo and something to redo.
  tab.press_in("Cut 2", "right")
  tab.press("right")
  tab.click("Undo")

  if has_missed { save_unheard(tab, round_season(units: 777)) }
  before = saved(tab)
  make(tab, kind)
  expect (saved(tab) == before) == has_missed
  expect tab.is_visible(missed_notice) == has_missed
  if has_missed {
    expect tab.value("Units") == "777" and tab.is_disabled("Undo") and tab.is_disabled("Redo")
  }
}

test "a change is saved just if it's made to the newest season, which is otherwise shown" {
  set_time_limit(120s)
  kinds = Edit.all.filter(kind => kind != :drag)
  expect_saved_unless_behind(kinds[each(0..kinds.size)], each(true, false))
}

// A drag needs Chromium, which would make all the others slow.
test "a drag is saved just if it's made to the newest season" {
  expect_saved_unless_behind(:drag, each(true, false))
}

// Storage that's emptied or full

test "the season on the screen is saved again if the browser's storage has been emptied" {
  tab = open_with(round_season())
  tab.store(:local, "season", none, is_heard: false)
  tab.press_in("Cut 1", "right")
  tab.reload()
  expect margin(tab) == "$114,960.00"
}

test "the page goes on working when the browser can't save" {
  tab = open_with(round_season())
  tab.set_storage_full(true)
  tab.press_in("Cut 1", "right")
  tab.press("right")
  expect stairs_in(tab) == "M 0 20000 H 22 V 16000 H 40 V 12000 H 56"
}

test "changes that couldn't be saved aren't taken for another tab's" {
  tab = open_with(round_season())
  tab.set_storage_full(true)
  tab.press_in("Cut 1", "right")
  tab.press("right")
  tab.click("Undo")
  tab.set_storage_full(false)
  tab.press_in("Cut 2", "right")
  tab.reload()
  expect stairs_in(tab) == "M 0 20000 H 21 V 16000 H 41 V 12000 H 56"
}

test "Undo works in a browser that has never been able to save" {
  tab = open_blank_tab()
  tab.set_storage_full(true)
  tab.visit("/")
  tab.press_in("Cut 1", "right")
  tab.press("right")
  tab.press("right")
  tab.click("Undo")
  tab.click("Undo")
  expect tab.value("Day of cut 1") == "19" and not tab.is_visible(missed_notice)
}
