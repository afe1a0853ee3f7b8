import test_tabs { BrowserTab, css, open_tab }
import ./pages { choose_example, confirm_sales, enter, entries, margin, sales_box, stairs_in }

with test_tabs

const undo_key = "ctrl+z"
const redo_key = "ctrl+shift+z"

fn confirm(tab: BrowserTab, field: Str) {
  if field == sales_box { tab.click("Confirm sales") } else { tab.press_in(field, "enter") }
}

// What's in each field but one, and the season that's shown.
fn shown(tab: BrowserTab, except: Str = "") -> List<Text> {
  entries.filter(entry => entry.0 != except).map(entry => tab.value(entry.0))
    + [margin(tab), stairs_in(tab)]
}

test "no text field is left out of these tests" {
  expect open_tab("/").count(css("textarea, input:not([type=range])")) == entries.size
}

test "Ctrl+Z in a field that hasn't been typed in undoes the last change" {
  tab = open_tab("/")
  enter(tab, "Units", "1700")
  tab.click("Cuts later")
  expect margin(tab) == "$100,273.00"
  tab.click("Cut 1 in dollars")
  tab.press(undo_key)
  expect tab.attribute("Cut 1", "aria-valuetext") == "$149.99 from Nov 24"
  expect tab.value("Units") == "1700" and margin(tab) == "$99,218.00"
  tab.press(redo_key)
  expect margin(tab) == "$100,273.00"
  tab.click(css("h1"))
  expect tab.value("Units") == "1700" and margin(tab) == "$100,273.00"
}

test "Ctrl+Z in Actual sales takes back its own typing, though another field's came later" {
  tab = open_tab("/")
  tab.type(sales_box, "5\n4")
  enter(tab, "Units", "1700")
  tab.click(sales_box)
  tab.press(undo_key)
  expect tab.value(sales_box) == "5\n" and tab.value("Units") == "1700"
  tab.press(redo_key)
  expect tab.value(sales_box) == "5\n4" and tab.value("Units") == "1700"
  tab.click(css("h1"))
  expect margin(tab) == "$99,218.00"
}

test "Ctrl+Z in Units doesn't empty Actual sales and leave its days closed" {
  tab = open_tab("/")
  confirm_sales(tab, [5, 4])
  tab.press_in("Units", undo_key)
  expect tab.value(sales_box) == "" and tab.is_visible("No day is closed yet.")
}

test "in a field with no typing to confirm, the keys do just what Undo and Redo do" {
  set_time_limit(4m)
  tab = open_tab("/")
  var seasons = [shown(tab)].list()
  for (field, text) in entries {
    tab.type(field, text)
    confirm(tab, field)
    seasons.push(shown(tab))
  }

  for (field, _) in entries {
    for earlier in reverse seasons[..entries.size] {
      // The opening price is locked until the sales have been undone.
      tab.press_in(if tab.is_enabled(field) { field } else { sales_box }, undo_key)
      expect shown(tab) == earlier
    }

    for later in seasons[1..] {
      tab.press(redo_key)
      expect shown(tab) == later
    }

    tab.focus("Copy link")
    expect shown(tab) == seasons[entries.size] and tab.is_disabled("Redo")
  }
}

test "in a field with typing to confirm, the keys take back and restore that, and nothing else" {
  set_time_limit(4m)
  (field, text) = entries[each(0..entries.size)]
  tab = open_tab("/")

  // These leave other typing, something to undo and something to redo.
  if field != sales_box { tab.type(sales_box, "7") }
  for units in ["1650", "1660"] { enter(tab, "Units", units) }
  tab.click("Undo")

  (rest, saved) = (shown(tab, except: field), tab.value(field))
  tab.type(field, text)
  for (key, expected) in [(undo_key, saved), (redo_key, text)] {
    for _ in 0..text.size + 3 { tab.press(key) }
    expect tab.value(field) == expected and shown(tab, except: field) == rest
  }

  // What was restored counts as if it had just been typed.
  confirm(tab, field)
  tab.reload()
  expect tab.value(field) == text
}

test "Ctrl+Y restores typing too" {
  tab = open_tab("/")
  tab.type("Units", "1700")
  tab.press(undo_key)
  expect tab.value("Units") == "170"
  tab.press("ctrl+y")
  expect tab.value("Units") == "1700" and margin(tab) == "$94,969.00"
  tab.press("enter")
  expect margin(tab) == "$99,218.00"
}

test "typing that's partly taken back is confirmed as it stands, and then undone as a change" {
  tab = open_tab("/")
  tab.type("Units", "17005")
  tab.press(undo_key)
  tab.press(each("enter", "tab"))
  expect margin(tab) == "$99,218.00"
  tab.press_in("Units", undo_key)
  expect tab.value("Units") == "1600" and margin(tab) == "$94,969.00"
  enter(tab, "Units", "1700")
  expect margin(tab) == "$99,218.00"
}

test "typing is over once it's confirmed, even if it changes nothing or is turned down" {
  (field, text) = each(("Units", "1700"), ("Units", "01700"), ("Units", "0"), (sales_box, "\n"))
  tab = open_tab("/")
  enter(tab, "Units", "1700")
  tab.type(field, text)
  confirm(tab, field)
  tab.press_in(field, undo_key)
  expect tab.value("Units") == "1600" and margin(tab) == "$94,969.00"
}

test "typing that a field keeps after refusing it can still be taken back" {
  (field, text) = each(("Units", "17x"), (sales_box, "17x"))
  tab = open_tab("/")
  tab.click("Cuts later")
  before = margin(tab)
  tab.type(field, text)
  confirm(tab, field)
  tab.press_in(field, undo_key)
  expect tab.value(field) == "17" and margin(tab) == before
  expect tab.count(css(".at-fault")) == 0
}

test "typing that's all taken back is over once the field is left" {
  field = each("Units", sales_box)
  tab = open_tab("/")
  tab.click("Cuts later")
  tab.type(field, "5")
  for _ in 0..3 { tab.press(undo_key) }
  tab.focus("Copy link")
  tab.press_in(field, undo_key)
  expect margin(tab) == "$94,969.00" and tab.is_disabled("Undo")
}

test "typing that other sales have replaced can't be brought back over them" {
  tab = open_tab("/")
  tab.type(sales_box, "7\n8")
  confirm_sales(open_tab("/"), [1, 2, 3])
  tab.press_in(sales_box, undo_key)
  expect tab.value(sales_box) == "1\n2\n3"
}

test "a paste is taken back whole" {
  tab = open_tab("/")
  tab.type(sales_box, "1\n2\n3")
  tab.paste(sales_box, "7\n8\n9")
  tab.press(undo_key)
  expect tab.value(sales_box) == "1\n2\n3"
}

test "typing that's taken back is scrolled into sight, and goes on from where it was" {
  tab = open_tab("/")
  tab.paste(sales_box, "1\n".repeat(40))
  for key in ["up", "end", "7", "ctrl+home", undo_key] { tab.press(key) }
  expect tab.bounding_box(css(".sheet li:nth-child(40)")).overlaps(tab.bounding_box(css(".sheet")))
  tab.press("0")
  expect tab.value(sales_box) == "1\n".repeat(39) + "10\n"
}

test "the browser's own Undo reaches no field from behind a question" {
  tab = open_tab("/")
  enter(tab, "Units", "1700")
  before = shown(tab)
  choose_example(tab, "Overbought")
  tab.press(undo_key)
  tab.click("Keep mine")
  expect shown(tab) == before
}
