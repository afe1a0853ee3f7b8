import test_tabs { BrowserTab, becomes_true, css, open_tab, wait }
import ./calendar
import ./money { Price, Usd }
import ./pages {
  choose_example, confirm_sales, csv_row, enter, hold, margin, open_with, point_in, saved,
  stairs_in,
}
import ./samples { round_season, season_of, slow_season, three_weeks }
import ./staircase { Rules }

with test_tabs

const earlier = "Cuts earlier"
const later = "Cuts later"

// The cuts' dates, as the ledger has them.
fn dates(tab: BrowserTab) -> List<Text> {
  List.filled_by(tab.count(css(".ledger select")), index => {
    calendar.label(tab.value("Day of cut {index + 1}").to_int() else panic("that isn't a day"))
  })
}

fn reason(tab: BrowserTab) -> Text { tab.texts(css(".prices [role=status]")).join("") }

fn expect_refused(tab: BrowserTab, button: Str, why: Str) {
  before = (stairs_in(tab), margin(tab), saved(tab))
  tab.click(button)
  expect tab.is_visible(why) and tab.is_focused(button)
  expect (stairs_in(tab), margin(tab), saved(tab)) == before
}

fn expect_a_day_late(tab: BrowserTab) {
  expect dates(tab) == ["Nov 25", "Dec 12", "Dec 26"]
  expect stairs_in(tab) == "M 0 18999 H 19 V 14999 H 36 V 11499 H 50 V 8999 H 56"
  expect margin(tab) == "$96,049.00" and tab.texts(css(".summary .waiting dd"))[0] == "$4,235.00"
  expect tab.texts(css(".advice .gain strong")) == ["+$10,150.00"]
  expect csv_row(tab, "2027-11-24") == "2027-11-24,189.99,11,0,0,0,2089.89,1461,forecast"
  expect csv_row(tab, "2027-11-25") == "2027-11-25,149.99,128,55,35,0,19198.72,1333,forecast"
}

test "the chart, the figures, the advice and the CSV follow a press, which is saved" {
  tab = open_tab("/")
  tab.click(later)
  expect_a_day_late(tab)
  tab.reload()
  expect_a_day_late(tab)
}

test "the other button gives the season back, and each press is one step to undo" {
  tab = open_tab("/")
  tab.click(earlier)
  expect dates(tab) == ["Nov 23", "Dec 10", "Dec 24"] and margin(tab) == "$94,094.00"
  tab.click(later)
  expect dates(tab) == ["Nov 24", "Dec 11", "Dec 25"] and margin(tab) == "$94,969.00"
  tab.click("Undo")
  expect margin(tab) == "$94,094.00"
  tab.click("Undo")
  expect margin(tab) == "$94,969.00" and tab.is_disabled("Undo")
}

test "Enter moves the cuts again and again, until one would fall after New Year's Eve" {
  tab = open_tab("/")
  tab.focus(later)
  for _ in 0..6 { tab.press("enter") }
  expect dates(tab) == ["Nov 30", "Dec 17", "Dec 31"] and reason(tab) == ""
  expect tab.texts(css(".summary dt + dd"))[..2] == ["$101,324.00", "Dec 26"]

  tab.press("enter")
  expect tab.is_visible("Cut 3 would fall after Dec 31.") and tab.is_focused(later)
  expect dates(tab) == ["Nov 30", "Dec 17", "Dec 31"] and margin(tab) == "$101,324.00"
  tab.click("Undo")
  expect dates(tab) == ["Nov 29", "Dec 16", "Dec 30"] and reason(tab) == ""
}

test "a typed price moves with its cut, even if it's the press that leaves its field" {
  tab = open_tab("/")
  tab.type("Cut 1 in dollars", "142.50")
  if each(true, false) {
    tab.press("enter")
    expect margin(tab) == "$93,472.33"
  }

  tab.click(later)
  expect tab.value("Cut 1 in dollars") == "142.50" and dates(tab)[0] == "Nov 25"
  expect margin(tab) == "$94,529.86"
}

test "seven clicks in one place start Overbought's cuts a week sooner" {
  tab = open_tab("/")
  choose_example(tab, "Overbought")
  expect margin(tab) == "$80,136.29" and tab.texts(css(".leftovers dd"))[0] == "1,329 units"
  place = tab.bounding_box(earlier)
  tab.hover(earlier)
  for _ in 0..7 {
    tab.pointer_down()
    tab.pointer_up()
  }

  expect dates(tab) == ["Nov 19", "Dec 18"] and tab.bounding_box(earlier) == place
  expect margin(tab) == "$105,022.19" and tab.texts(css(".leftovers dd"))[0] == "919 units"
}

test "the page says so if there's no cut to move" {
  tab = open_tab("/")
  for _ in 0..3 { tab.click("Remove cut 1") }
  expect margin(tab) == "$43,688.31"
  expect_refused(tab, each(earlier, later), "There's no cut to move.")
  tab.click("Undo")
  expect dates(tab) == ["Dec 25"]
}

test "a refused press names the rule in its way, and leaves nothing to undo" {
  (cut, today, why) = each(
    (7, 0, "Cut 1 has to be at least 7 days after opening day."),
    (20, 20, "Cut 1 would fall on a closed day."),
    (33, 34, "Cut 2 has to be at least 7 days after the last locked cut."),
    (20, 41, "There's no cut to move, since every cut is locked."),
    (20, 56, "There's no cut to move, since every cut is locked."),
  )
  tab = open_with(season_of([(0, 200), (cut, 160), (40, 120)], today: today))
  expect_refused(tab, earlier, why)
  expect tab.is_disabled("Undo")
}

test "a locked cut stays while the others move, and the closed days keep their rows" {
  tab = open_with(slow_season())
  confirm_sales(tab, three_weeks)
  row = csv_row(tab, "2027-11-24")
  tab.click(later)
  expect dates(tab) == ["Nov 24", "Dec 12", "Dec 26"] and csv_row(tab, "2027-11-24") == row
  tab.click(earlier)
  expect dates(tab) == ["Nov 24", "Dec 11", "Dec 25"] and margin(tab) == "$92,144.00"
}

test "a refused press keeps what there is to redo" {
  tab = open_tab("/")
  enter(tab, "Days between cuts", "18")
  tab.click("Remove cut 2")
  tab.click("Undo")
  expect_refused(tab, earlier, "Cut 1 has to be at least 18 days after opening day.")
  expect tab.is_enabled("Redo")
}

test "a press stops Keep applying just if it moves the cuts" {
  tab = open_tab("/")
  tab.click("Keep applying")
  wait(100ms)
  why = "Cut 1 has to be at least 5 days after opening day."
  expect_refused(tab, earlier, why)
  refused_at = margin(tab)
  wait(1s)
  expect margin(tab) != refused_at and tab.is_visible("Stop") and tab.is_visible(why)

  tab.click(later)
  stopped_at = margin(tab)
  wait(5s)
  expect margin(tab) == stopped_at and tab.is_visible("Keep applying") and reason(tab) == ""
}

test "a press in the middle of a drag moves the cuts that are drawn, and ends the drag" {
  tab = open_with(round_season())
  hold(tab, "Cut 1", ".prices", 25.0, 16000.0)
  tab.press_in(later, "enter")
  point_in(tab, ".prices", 30.0, 14000.0)
  tab.pointer_up()
  expect stairs_in(tab) == "M 0 20000 H 26 V 16000 H 41 V 12000 H 56"
  tab.click("Undo")
  expect margin(tab) == "$117,160.00" and tab.is_disabled("Undo")
}

test "the largest season's seven cuts, a day apart, go from the second day to the last" {
  set_time_limit(120s)
  steps = List.filled_by(8, day => (day, Price(200 - Usd.units(2001 * day))))
  var season = season_of(steps, units: 20_000, rules: Rules { floor: 40, min_days: 1 })
  season.market.traffic = List.filled(8, 3000)
  tab = open_with(season)
  tickets = tab.texts(css(".ticket"))
  expect_refused(tab, earlier, "Cut 1 has to be at least 1 day after opening day.")
  for _ in 0..48 { tab.click(later) }
  expect_refused(tab, later, "Cut 7 would fall after Dec 31.")
  expect dates(tab)[0] == "Dec 25" and tab.texts(css(".ticket")) == tickets
}

// Where the buttons are, in windows of each width. Both have to be inside it.
fn places(tab: BrowserTab) -> List<(Int, F64, F64)> {
  List.filled_by(41, i => 320 + 24 * i).flat_map(width => {
    tab.resize(width, 800)
    [earlier, later].map(button => {
      box = tab.bounding_box(button)
      expect box.x >= 0.0 and box.x + box.width <= F64(width)
      (width, box.x, box.y)
    })
  })
}

test "the buttons fit any window, and don't move when a press brings a suggestion or a reason" {
  set_time_limit(4m)
  tab = open_tab("/")
  tab.click("Keep applying")
  expect becomes_true(1m, () => tab.is_visible("No single change helps."))
  at_rest = places(tab)

  tab.click(later)
  expect tab.is_visible("Apply") and places(tab) == at_rest
  while reason(tab) == "" { tab.click(later) }
  expect places(tab) == at_rest
}

test "however often a press is refused on a small phone, nothing covers the other button" {
  tab = open_with(season_of([(0, 200), (55, 160)]))
  tab.resize(320, 420)
  chart = tab.bounding_box(css(".prices .plot > svg"))
  for _ in 0..10 { tab.tap(later) }
  expect tab.is_visible("Cut 1 would fall after Dec 31.")
  expect tab.bounding_box(css(".prices .plot > svg")) == chart
  tab.tap(earlier)
  expect dates(tab) == ["Dec 30"] and reason(tab) == ""
}
