import json
import random
import test_tabs { BrowserTab, css, open_tab, role }
import ./pages {
  advice_in, confirm_sales, confirm_text, copied_link, csv_row, enter, hold, margin, open_with,
  sales_box, save_unheard, saved,
}
import ./samples { round_season, slow_fortnight }

with test_tabs

fn standing_in(tab: BrowserTab) -> Text { tab.texts(css(".standing"))[0] }

// Closing days

test "entering the forecast's own sales keeps its figures, and changes the suggestion" {
  tab = open_tab("/")
  expect standing_in(tab) == "No day is closed yet."
    and tab.has_text(css(".advice"), "forward to Nov 11")
  confirm_sales(tab, [6, 6, 6, 6, 6, 6, 6, 7, 5, 5, 6, 5, 5, 5])
  expect standing_in(tab) == "Today is Nov 20, and 14 days are closed."
  expect tab.texts(css(".summary dt + dd")) == ["$94,969.00", "Dec 23", "0 units", "$3,560.00"]
  expect tab.is_visible("964 buyers turned away")
  expect advice_in(tab) == [
    "Bring the Dec 11 cut forward to Nov 29, and make it $134.99 instead of $114.99.",
    "+$8,285.00 of margin",
  ]
}

test "an entry is one step to undo, and the box follows" {
  tab = open_tab("/")
  confirm_text(tab, " 5\n4 \n\n")
  tab.click("Confirm sales")
  expect tab.value(sales_box) == "5\n4"
  tab.click("Undo")
  expect tab.value(sales_box) == "" and margin(tab) == "$94,969.00" and tab.is_disabled("Undo")
  tab.click("Redo")
  expect tab.value(sales_box) == "5\n4"
}

test "closed days remember their cut through a new plan, a reload, a link and a correction" {
  tab = open_tab("/")
  confirm_sales(tab, slow_fortnight)
  tab.type("Day of cut 1", "Nov 26")
  tab.reload()
  for shown in [tab, open_tab(copied_link(tab), browser: "friend")] {
    expect margin(shown) == "$93,374.00" and shown.value(sales_box) == entry.text_of(slow_fortnight)
    expect csv_row(shown, "2027-11-24").starts_with("2027-11-24,189.99,24,0,13,0,")
  }

  confirm_sales(tab, slow_fortnight[..13] + [9])
  expect margin(tab) == "$93,749.00"
  expect csv_row(tab, "2027-11-24").starts_with("2027-11-24,189.99,24,0,13,0,")

  confirm_text(tab, "")
  expect standing_in(tab) == "No day is closed yet."
  enter(tab, "Opening price in dollars", "180")
  expect tab.texts(css(".ticket"))[0] == "$180.00"
}

test "a cut that's dragged as far left as it goes stops on today, and its waiters still come later" {
  tab = open_tab("/")
  confirm_sales(tab, slow_fortnight)
  hold(tab, "Cut 1", ".prices", 0.0, 14_999.0)
  tab.pointer_up()
  expect tab.attribute("Cut 1", "aria-valuetext") == "$149.99 from Nov 20"
  expect csv_row(tab, "2027-11-20").starts_with("2027-11-20,149.99,38,0,0,0,")
  expect csv_row(tab, "2027-11-24").starts_with("2027-11-24,149.99,71,20,13,0,")
  expect margin(tab) == "$93,809.00" and tab.texts(css(".summary .waiting dd"))[0] == "$2,765.00"
}

test "a refused entry names its first line at fault, changes nothing, and is kept" {
  not_whole = "has to be a whole number in plain digits, such as 0 or 12."
  (text, reason) = each(
    ("5\n\n4", "Line 2 {not_whole}"),
    ("5\n4\n-1", "Line 3 {not_whole}"),
    ("2.5", "Line 1 {not_whole}"),
    ("1000\n601", "Line 2 takes the total over the shipment of 1,600."),
    ("0\n".repeat(57), "Line 57 is past the season's 56 days."),
  )
  tab = open_tab("/")
  confirm_sales(tab, slow_fortnight)
  before = saved(tab)
  confirm_text(tab, text)
  expect tab.texts(css(".sales [role=alert]")) == ["{reason} Nothing was changed."]
  expect tab.value(sales_box) == text and margin(tab) == "$93,619.00"
  expect saved(tab) == before

  confirm_sales(tab, [5])
  expect tab.count(css(".sales [role=alert]")) == 0
  expect standing_in(tab) == "Today is Nov 7, and 1 day is closed."
}

test "once every day is closed, the season is over" {
  tab = open_tab("/")
  confirm_sales(tab, List.filled(56, 20))
  expect tab.texts(css(".summary dt + dd")) == ["$64,988.80", "Never", "480 units", "$0.00"]
  expect tab.is_visible("on $164,188.80 of revenue") and tab.is_visible("The season is over.")
  expect standing_in(tab) == "The season is over, and all 56 days are closed."
  expect tab.is_disabled("Add a cut") and not tab.is_visible("Apply")
  expect tab.count(css(".suggested")) == 0
  expect tab.is_visible("Every day is closed, so every step is locked.")
}

test "unconfirmed text outlasts other changes, but not another tab's sales" {
  tab = open_with(round_season())
  other = open_tab("/")
  tab.type(sales_box, "7\n8")
  tab.press_in("Cut 1", "right")
  other.press_in("Cut 2", "right")
  expect tab.value(sales_box) == "7\n8"
  confirm_sales(other, [1, 2, 3])
  expect tab.value(sales_box) == "1\n2\n3"
}

test "an entry in a tab that has missed another's work doesn't erase it, and can be tried again" {
  tab = open_with(round_season())
  save_unheard(tab, round_season(units: 777))
  confirm_sales(tab, [7, 8])
  expect standing_in(tab) == "No day is closed yet." and tab.value(sales_box) == "7\n8"
  tab.click("Confirm sales")
  expect saved(tab) == json.encode(round_season(units: 777).with_sales([7, 8]))
}

// Keeping each line beside its date

const sheet = css(".sheet")

// A spreadsheet ends each cell with a line break, even the last.
fn column_of(cells: [Text]) -> Text { cells.map(cell => "{cell}\n").join("") }

fn open_with_column(cells: [Text], is_pasted: Bool) -> BrowserTab {
  tab = open_tab("/")
  tab.resize(1280, 2200)
  if is_pasted {
    tab.paste(sales_box, column_of(cells))
  } else {
    tab.type(sales_box, column_of(cells))
  }

  tab
}

fn date_of(line: Int) -> Text { css(".sheet li:nth-child({line})") }

// Clicks in the box, level with a date that's in sight.
fn click_beside(tab: BrowserTab, date: Str) {
  (frame, row) = (tab.bounding_box(sheet), tab.bounding_box(date))
  tab.point_at(sheet, row.width + 30.0, row.y + row.height / 2.0 - frame.y)
  tab.pointer_down()
  tab.pointer_up()
}

fn retype_beside(tab: BrowserTab, date: Str, keys: [Str]) {
  click_beside(tab, date)
  for key in ["end", "shift+home"] { tab.press(key) }
  for key in keys { tab.press(key) }
}

fn scroll_down_to(tab: BrowserTab, date: Str) {
  tab.scroll_by(sheet, 0.0, tab.bounding_box(date).y - tab.bounding_box(sheet).y - 60.0)
}

// Which line, counted from one, a key goes to after a click at this height in the box.
fn line_at(tab: BrowserTab, y: F64) -> Int? {
  frame = tab.bounding_box(sheet)
  tab.point_at(sheet, frame.width - 40.0, y - frame.y)
  tab.pointer_down()
  tab.pointer_up()
  tab.press("x")
  found = tab.value(sales_box).lines().find_where(line => line.has('x'))
  tab.press("backspace")
  found.map(index => index + 1)
}

// The top and the bottom of a date's row both have to be on its line, so that half a slip shows.
fn expect_beside_its_date(tab: BrowserTab, line: Int) {
  scroll_down_to(tab, date_of(line))
  row = tab.bounding_box(date_of(line))
  expect line_at(tab, row.y + 3.0) == line and line_at(tab, row.y + row.height - 3.0) == line
}

test "a correction in a spreadsheet's column goes to the date beside it" {
  set_time_limit(120s)
  cells = List.filled_by(56, day => if day < 20 { "{day + 1}" } else { "" })
  tab = open_with_column(cells, each(true, false))
  tab.scroll_by(sheet, 0.0, -5000.0)
  expect tab.has_text(date_of(18), "Nov 23")
  scroll_down_to(tab, date_of(18))
  retype_beside(tab, date_of(18), ["9", "0"])
  tab.click("Confirm sales")
  expect margin(tab) == "$99,579.00"
  expect csv_row(tab, "2027-11-23") == "2027-11-23,189.99,90,0,0,0,17099.10,1357,actual"
}

test "a refusal's mark is beside the line at fault, in a full column" {
  set_time_limit(120s)
  cells = List.filled_by(56, day => if day == 51 { "n/a" } else { "{day + 1}" })
  tab = open_with_column(cells, each(true, false))
  tab.click("Confirm sales")
  expect tab.has_text(role(:alert), "Line 52 ") and tab.has_text(css(".at-fault"), "Dec 27")
  scroll_down_to(tab, css(".at-fault"))
  retype_beside(tab, css(".at-fault"), ["5", "2"])
  tab.click("Confirm sales")
  expect tab.is_visible("The season is over.") and margin(tab) == "$87,279.04"
  expect tab.texts(css(".summary .leftovers dd"))[0] == "4 units"
}

type Cell = number | blank | word | wide | tall | separated

table text_in(cell: Cell) -> Text {
  :number    => "12"
  :blank     => ""
  :word      => "n/a"
  :wide      => "1234567890 ".repeat(20)
  :tall      => "売上 🎧"
  :separated => "1\u{2028}2\t3"
}

type Move = wheel_up | wheel_down | wheel_right | to_start | to_end | page_down | new_line | confirm

fn make(tab: BrowserTab, move: Move) {
  match move {
    :wheel_up => tab.scroll_by(sheet, 0.0, -700.0)
    :wheel_down => tab.scroll_by(sheet, 0.0, 5000.0)
    :wheel_right => tab.scroll_by(sheet, 300.0, 0.0)
    :to_start => tab.press_in(sales_box, "ctrl+home")
    :to_end => tab.press_in(sales_box, "ctrl+end")
    :page_down => tab.press_in(sales_box, "pagedown")
    :new_line => tab.press_in(sales_box, "enter")
    :confirm => tab.click("Confirm sales")
  }
}

test "each line is beside its own date, whatever the text and however it's scrolled" {
  set_time_limit(4m)
  cell = Cell.all[each(0..Cell.all.size)]
  var rng = random.new(Int(cell))
  tab = open_with_column([], true)
  for count in [1 + rng.below(54), 55, 56, 57 + rng.below(100)] {
    cells = List.filled_by(count, _ => text_in(if rng.chance(0.5) { cell } else { :number }))
    tab.press_in(sales_box, "ctrl+a")
    tab.paste(sales_box, column_of(cells))
    for move in rng.sample(Move.all, 4) { make(tab, move) }
    expect_beside_its_date(tab, 1 + rng.below(min(tab.value(sales_box).lines().size, 56)))
  }
}

test "lines past the last date can be reached, and leave the others where they are" {
  set_time_limit(120s)
  count = each(57, 58, 3000)
  tab = open_with_column(List.filled(count - 1, "1"), true)
  tab.scroll_by(sheet, 0.0, 100_000.0)
  frame = tab.bounding_box(sheet)
  expect line_at(tab, frame.y + frame.height - 8.0) == count
  for line in [56, 1] { expect_beside_its_date(tab, line) }
}
