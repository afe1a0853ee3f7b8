import random
import test_tabs { BoundingBox, BrowserTab, css, open_blank_tab }
import ./calendar
import ./demand { Curve }
import ./frame { Point }
import ./money { Price, Usd }
import ./pages { enter, held_dots, margin, save_elsewhere, stairs_in }
import ./samples { season_of }
import ./season { Season }
import ./staircase { Rules }
import ./wording { step_name }

with test_tabs

fn middle(box: BoundingBox) -> Point {
  Point { x: box.x + box.width / 2.0, y: box.y + box.height / 2.0 }
}

fn swipe(tab: BrowserTab, dot: Str, right: F64, down: F64) {
  (from, chart) = (middle(tab.bounding_box(dot)), css(".prices .plot"))
  corner = tab.bounding_box(chart)
  (x, y) = (from.x - corner.x, from.y - corner.y)
  tab.finger_down(chart, x, y)
  tab.finger_move(chart, x + right, y + down)
  tab.finger_up()
}

test "on a phone, a finger on the middle of a cut's dot drags that cut, and not the next" {
  tab = open_blank_tab()
  tab.add_touch_screen()
  tab.resize(390, 800)
  tab.visit("/")
  enter(tab, "Days between cuts", "3")
  enter(tab, "Cut 2 in dollars", "144.99")
  tab.type("Day of cut 2", "Nov 27")
  tab.focus("Cut 1")
  chart = tab.bounding_box(css(".prices .plot"))
  (day, dollar) = (chart.width / 56.0, chart.height / 160.0)

  swipe(tab, "Cut 1", 0.0, 30.0)
  expect margin(tab) == "$102,279.00"
  swipe(tab, "Cut 1", -3.0 * day, 0.0)
  expect stairs_in(tab) == "M 0 18999 H 15 V 14999 H 21 V 14499 H 49 V 8999 H 56"
  expect margin(tab) == "$103,809.00"
  tab.press("ctrl+z")
  swipe(tab, "Cut 2", 0.0, 15.0 * dollar)
  expect tab.attribute("Cut 2", "aria-valuetext") == "$129.99 from Nov 27"
  expect margin(tab) == "$101,464.00"
}

// The steps are a day or two apart and just over the floor's dot, and the first two may be locked.
// The other charts' dots are nearly in line, which is as close as they come.
fn crowded_season(edit rng: random.Rng, today: Int) -> Season {
  var steps: List<(Int, Price)> = [(0, 130)]
  for i in 0..5 {
    steps.push((4 + 2 * i + rng.below(2), Usd.units(11_600 - 300 * i)))
  }

  var season = season_of(steps, rules: Rules { floor: 104, min_days: 1 })
  season.market.traffic = List.filled_by(8, _ => 700 + 25 * rng.below(4))
  season.market.curve =
    Curve.of([58, 57, 56, 55, 54, 53, 52, 51, 50]) else panic("this curve falls")
  season.with_sales(List.filled(today, 1))
}

fn distance(a: Point, b: Point) -> F64 {
  ((a.x - b.x) * (a.x - b.x) + (a.y - b.y) * (a.y - b.y)).sqrt()
}

test "a press in reach of several dots takes the nearest, unless that's locked, on every chart" {
  set_time_limit(4m)
  (panel, today) = each((".prices", 0), (".prices", 8), (".demand", 0), (".traffic", 0))
  is_finger = each(true, false)
  var rng = random.new(today)
  season = crowded_season(edit rng, today)
  tab = open_blank_tab()
  if is_finger { tab.add_touch_screen() }
  save_elsewhere(tab, season)
  tab.resize(320, 750)
  tab.visit("/")

  labels = match panel {
    ".prices" => ["Floor line"] + List.filled_by(6, index => step_name(index))
    ".demand" => List.filled_by(9, knot => "Share who would pay ${40 + 20 * knot}.00")
    else => List.filled_by(8, week => "Shoppers in the week of {calendar.label(week * 7)}")
  }

  expect tab.count(css("{panel} .handle")) == labels.size
  for aim in labels + labels {
    // This brings the dot into sight.
    tab.focus(aim)
    (box, corner) = (tab.bounding_box(aim), tab.bounding_box(css(panel)))
    (angle, away) = (6.28 * rng.float(), (box.width / 2.0 - 1.5) * rng.float().sqrt())
    at = Point {
      x: (middle(box).x + away * angle.cos()).round(),
      y: (middle(box).y + away * angle.sin()).round(),
    }

    boxes = tab.bounding_boxes(css("{panel} .handle"))
    dots = List
      .filled_by(labels.size, i => (distance(at, middle(boxes[i])), labels[i]))
      .sorted_by(dot => (100.0 * dot.0).to_int_clamped(0, 1_000_000))
    if dots[1].0 - dots[0].0 < 0.5 { continue }
    nearest = dots[0].1
    expected: List<Text> = if tab.attribute(nearest, "aria-readonly") == "true" {
      []
    } else {
      [nearest]
    }

    // A click or a tap gives it the keys, and a drag holds it.
    (x, y) = (at.x - corner.x, at.y - corner.y)
    if is_finger {
      tab.finger_down(css(panel), x, y)
      tab.finger_up()
      expect tab.is_focused(nearest)
      tab.finger_down(css(panel), x, y)
      tab.finger_move(css(panel), x, y + 30.0)
      expect held_dots(tab) == expected
      tab.cancel_touch()
    } else {
      // The browser only looks again at what's under the mouse when that next moves.
      for _ in 0..2 { tab.point_at(css(panel), x, y) }
      expect tab.name_of(css(".handle:hover")) == nearest
      tab.pointer_down()
      expect held_dots(tab) == expected and tab.is_focused(nearest)
      tab.pointer_up()
    }

    expect tab.is_disabled("Undo")
  }
}
