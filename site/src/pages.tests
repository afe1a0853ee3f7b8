// Helpers for the tests that open the page.
import json
import test_tabs { BrowserTab, css, open_blank_tab }
import ./season { Season }

// Opens the page as someone would who had saved this season.
pub fn open_with(season: Season) -> BrowserTab {
  tab = open_blank_tab()
  tab.store(:local, "season", json.encode(season))
  tab.visit("/")
  tab
}

pub fn shape(tab: BrowserTab, selector: Str) -> Text {
  tab.attribute(css(selector), "d") else panic("that isn't a path")
}
