// Helpers for the tests that open the page.
import json
import test_tabs { BrowserTab, css, open_blank_tab }
import ./season { Season }
import ./shoppers { Count }

pub const sales_box = "Actual sales"
pub const come_back_slider = "Can't afford it yet, but come back"
pub const hold_out_slider = "Could afford it, but hold out"
pub const patience_slider = "Longest they'll wait for a cut"

// What `stairs_in` gives for the round season.
pub const round_outline = "M 0 20000 H 20 V 16000 H 40 V 12000 H 56"

// Every text field of the first screen, with an entry that changes the season.
pub const entries: List<(Text, Text)> = [
  ("Opening price in dollars", "195.50"),
  ("Cut 1 in dollars", "142.50"),
  ("Cut 2 in dollars", "120.25"),
  ("Cut 3 in dollars", "95.75"),
  ("Units", "1700"),
  ("Cost each, $", "60.25"),
  ("Clearance, $", "20.50"),
  ("Price floor, $", "70.50"),
  ("Days between cuts", "12"),
  (sales_box, "5\n4"),
]

// Opens the page as someone would who had saved this season.
pub fn open_with(season: Season) -> BrowserTab {
  tab = open_blank_tab()
  save_elsewhere(tab, season)
  tab.resize(1280, 2200)  // Everything is in reach of the pointer without scrolling.
  tab.visit("/")
  tab
}

pub fn saved(tab: BrowserTab) -> Text? { tab.stored(:local, "season") }

// Saves a season as another tab would.
pub fn save_elsewhere(tab: BrowserTab, season: Season) {
  tab.store(:local, "season", json.encode(season))
}

// A tab that's frozen, or in the back/forward cache, doesn't hear of another's saves.
pub fn save_unheard(tab: BrowserTab, season: Season) {
  tab.store(:local, "season", json.encode(season), is_heard: false)
}

pub fn shape(tab: BrowserTab, selector: Str) -> Text {
  tab.attribute(css(selector), "d") else panic("that isn't a path")
}

pub fn stairs_in(tab: BrowserTab) -> Text { shape(tab, ".stairs") }

pub fn margin(tab: BrowserTab) -> Text { tab.texts(css(".summary .margin dd"))[0] }

pub fn advice_in(tab: BrowserTab) -> List<Text> { tab.texts(css(".advice > p")) }

// Whether the middle of an element is within two pixels of a point, in a chart's own units.
pub fn is_at(tab: BrowserTab, target: Str, chart: Str, x: F64? = none, y: F64? = none) -> Bool {
  view_box = (tab.attribute(css(chart), "viewBox") else "").split(' ').list()
  [_, minus_top, width, height] =
    view_box.filter_map(number => number.to_float()) else panic("that isn't a chart")
  (plot, box) = (tab.bounding_box(css(chart)), tab.bounding_box(target))
  if x is some(across)
      and (plot.x + plot.width * across / width - box.x - box.width / 2.0).abs() > 2.0 {
    return false
  }

  up = y else return true
  (plot.y + plot.height * (-minus_top - up) / height - box.y - box.height / 2.0).abs() <= 2.0
}

// Moves the pointer to a point of a panel's chart, in that chart's own units.
pub fn point_in(tab: BrowserTab, panel: Str, x: F64, y: F64) {
  tab.point_at(css("{panel} .plot > svg"), x, -y)
}

// Presses a handle and moves it, without letting go.
pub fn hold(tab: BrowserTab, handle: Str, panel: Str, x: F64, y: F64) {
  tab.hover(handle)
  tab.pointer_down()
  point_in(tab, panel, x, y)
}

pub fn held_dots(tab: BrowserTab) -> List<Text> {
  if tab.count(css(".handle.held")) == 0 { [] } else { [tab.name_of(css(".handle.held"))] }
}

// How many pixels along a slider a value is. The thumb is 16 wide, and stays inside the slider.
pub fn along(tab: BrowserTab, slider: Str, percent: Int) -> F64 {
  8.0 + (tab.bounding_box(slider).width - 16.0) * F64(percent) / 100.0
}

pub fn point_along(tab: BrowserTab, slider: Str, percent: Int) {
  tab.point_at(slider, along(tab, slider, percent), 8.0)
}

// Presses a slider and moves along it, without letting go.
pub fn slide(tab: BrowserTab, slider: Str, from: Int, to: Int) {
  point_along(tab, slider, from)
  tab.pointer_down()
  point_along(tab, slider, to)
}

pub fn enter(tab: BrowserTab, field: Str, text: Str) {
  tab.type(field, text)
  tab.press("enter")
}

pub fn confirm_text(tab: BrowserTab, text: Str) {
  tab.type(sales_box, text)
  tab.click("Confirm sales")
}

pub fn confirm_sales(tab: BrowserTab, sales: [Count]) {
  confirm_text(tab, sales.map(sold => "{sold}").join("\n"))
}

pub fn choose_example(tab: BrowserTab, title: Str) {
  tab.click("Examples")
  tab.click(title)
}

// Copies the link, and returns it as an address that a test's tab can open.
pub fn copied_link(tab: BrowserTab) -> Text {
  tab.click("Copy link")
  (_, some(fragment)) = (tab.copied() else "").cut('#') else panic("no link was copied")
  "/#{fragment}"
}

pub fn csv_row(tab: BrowserTab, date: Str) -> Text {
  tab.click("Download CSV")
  rows = (tab.downloads().last() else panic("nothing was downloaded")).text().lines()
  rows.first_where(row => row.starts_with(date)) else panic("that day has no row")
}
