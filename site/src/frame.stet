// Converts between a chart's own units, such as days and cents, and places on the screen.
must not panic

import ./calendar
import ./money

pub data Point { x: F64, y: F64 }

// A chart runs from zero to `right`, and from `bottom` up to `top`.
pub data Frame { right: F64, bottom: F64 = 0.0, top: F64 }

pub fn over_season(top: Int) -> Frame { Frame { right: F64(calendar.days), top: F64(top) } }

// The price and demand charts stand side by side, and share this axis, which is in cents.
pub fn against_prices(right: Int) -> Frame {
  Frame {
    right: F64(right),
    bottom: F64(money.lowest_price.units),
    top: F64(money.highest_price.units),
  }
}

// The price chart's units are days and cents.
pub const prices = against_prices(calendar.days)

pub fn Frame.height(self) -> F64 { @top - @bottom }
pub fn Frame.percent_across(self, x: F64) -> F64 { 100.0 * x / @right }
pub fn Frame.percent_up(self, y: F64) -> F64 { 100.0 * (y - @bottom) / @height() }

// Where a pointer is, given an event from the element that the chart fills.
pub fn Frame.point_of(self, event: PointerEvent) -> Point {
  Point { x: @right * event.x / event.width, y: @top - @height() * event.y / event.height }
}

// A round distance between grid lines, such that two of them reach `largest`.
pub fn grid_spacing(largest: Size) -> Int {
  claim terminates
  claim 2 * result >= largest

  var power = 1
  loop {
    decreases largest - power + 1

    for multiple in [10, 15, 20, 25, 30, 40, 50, 60, 80] {
      if 2 * multiple * power >= largest { return multiple * power }
    }

    power *= 10
  }
}

expect prices.percent_up(8000.0) == 25.0
expect over_season(300).percent_across(14.0) == 25.0
expect grid_spacing(0) == 10 and grid_spacing(1200) == 600 and grid_spacing(1201) == 800
