// Seasons to start from. Their numbers are made up.
import ./demand { Curve, Percent }
import ./money { Price }
import ./season { Season, Shipment }
import ./shoppers { Market, Waiting }
import ./staircase { Rules, Staircase, Step }

pub fn early_cuts() -> Season {
  Season {
    shipment: Shipment { units: 1600, cost: 72.50, clearance: 35 },
    market: Market {
      traffic: [700, 850, 1900, 1500, 1250, 1700, 2300, 950],
      curve: curve([78, 66, 52, 38, 26, 17, 11, 7, 5]),
      waiting: Waiting { come_back: 35, hold_out: 30, days: 10 },
    },
    stairs: stairs([(0, 189.99), (18, 149.99), (35, 114.99), (49, 89.99)], floor: 75, min_days: 5),
  }
}

fn curve(percents: [Percent]) -> Curve { Curve.of(percents) else panic("a preset's curve rises") }

fn stairs(steps: [(Int, Price)], floor: Price = 40, min_days: Int = 7) -> Staircase {
  Staircase.of(steps.map(((day, price)) => Step { day, price }), Rules { floor, min_days })
    else panic("a preset's steps break its rules")
}
