import test_tabs { BoundingBox, BrowserTab, css, open_blank_tab }
import ./frame { Point }
import ./pages { enter, margin, shape }

with test_tabs

fn middle(box: BoundingBox) -> Point {
  Point { x: box.x + box.width / 2.0, y: box.y + box.height / 2.0 }
}

fn swipe(tab: BrowserTab, dot: Str, right: F64, down: F64) {
  (from, chart) = (middle(tab.bounding_box(dot)), css(".prices .plot"))
  corner = tab.bounding_box(chart)
  (x, y) = (from.x - corner.x, from.y - corner.y)
  tab.finger_down(chart, x, y)
  tab.finger_move(chart, x + right, y + down)
  tab.finger_up()
}

test "on a phone, a finger on the middle of a cut's dot drags that cut, and not the next" {
  tab = open_blank_tab()
  tab.add_touch_screen()
  tab.resize(390, 800)
  tab.visit("/")
  enter(tab, "Days between cuts", "3")
  enter(tab, "Cut 2 in dollars", "144.99")
  tab.type("Day of cut 2", "Nov 27")
  tab.focus("Cut 1")
  chart = tab.bounding_box(css(".prices .plot"))
  (day, dollar) = (chart.width / 56.0, chart.height / 160.0)

  swipe(tab, "Cut 1", 0.0, 30.0)
  expect margin(tab) == "$102,279.00"
  swipe(tab, "Cut 1", -3.0 * day, 0.0)
  expect shape(tab, ".stairs") == "M 0 18999 H 15 V 14999 H 21 V 14499 H 49 V 8999 H 56"
  expect margin(tab) == "$103,809.00"
  tab.press("ctrl+z")
  swipe(tab, "Cut 2", 0.0, 15.0 * dollar)
  expect tab.attribute("Cut 2", "aria-valuetext") == "$129.99 from Nov 27"
  expect margin(tab) == "$101,464.00"
}
