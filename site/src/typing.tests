import test_tabs { BrowserTab, css, open_tab }
import ./pages { confirm_sales, enter, margin, sales_box }

with test_tabs

const undo_key = "ctrl+z"
const redo_key = "ctrl+shift+z"

test "Ctrl+Z in a field that hasn't been typed in undoes the last change" {
  tab = open_tab("/")
  enter(tab, "Units", "1700")
  tab.click("Cuts later")
  expect margin(tab) == "$100,273.00"
  tab.click("Cut 1 in dollars")
  tab.press(undo_key)
  expect tab.attribute("Cut 1", "aria-valuetext") == "$149.99 from Nov 24"
  expect tab.value("Units") == "1700" and margin(tab) == "$99,218.00"
  tab.press(redo_key)
  expect margin(tab) == "$100,273.00"
  tab.click(css("h1"))
  expect tab.value("Units") == "1700" and margin(tab) == "$100,273.00"
}

test "Ctrl+Z in Actual sales takes back its own typing, though another field's came later" {
  tab = open_tab("/")
  tab.type(sales_box, "5\n4")
  enter(tab, "Units", "1700")
  tab.click(sales_box)
  tab.press(undo_key)
  expect tab.value(sales_box) == "5\n" and tab.value("Units") == "1700"
  tab.press(redo_key)
  expect tab.value(sales_box) == "5\n4" and tab.value("Units") == "1700"
  tab.click(css("h1"))
  expect margin(tab) == "$99,218.00"
}

test "Ctrl+Z in Units doesn't empty Actual sales and leave its days closed" {
  tab = open_tab("/")
  confirm_sales(tab, [5, 4])
  tab.press_in("Units", undo_key)
  expect tab.value(sales_box) == "" and tab.is_visible("No day is closed yet.")
}
