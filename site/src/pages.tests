// Helpers for the tests that open the page.
import json
import test_tabs { BrowserTab, css, open_blank_tab }
import ./season { Season }

// Opens the page as someone would who had saved this season.
pub fn open_with(season: Season) -> BrowserTab {
  tab = open_blank_tab()
  tab.store(:local, "season", json.encode(season))
  tab.resize(1280, 1800)  // Everything is in reach of the pointer without scrolling.
  tab.visit("/")
  tab
}

pub fn shape(tab: BrowserTab, selector: Str) -> Text {
  tab.attribute(css(selector), "d") else panic("that isn't a path")
}

pub fn margin(tab: BrowserTab) -> Text { tab.texts(css(".summary .margin dd"))[0] }

// Moves the pointer to a point of a panel's chart, in that chart's own units.
pub fn point_in(tab: BrowserTab, panel: Str, x: F64, y: F64) {
  tab.point_at(css("{panel} .plot > svg"), x, -y)
}

// Presses a handle and moves it, without letting go.
pub fn hold(tab: BrowserTab, handle: Str, panel: Str, x: F64, y: F64) {
  tab.hover(handle)
  tab.pointer_down()
  point_in(tab, panel, x, y)
}

pub fn enter(tab: BrowserTab, field: Str, text: Str) {
  tab.type(field, text)
  tab.press("enter")
}
