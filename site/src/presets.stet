// Seasons to start from. Their numbers are made up.
import ./calendar
import ./demand { Curve, Percent }
import ./forecasting { forecast_of }
import ./money { Price }
import ./season { Season, Shipment }
import ./shoppers { Market, Waiting }
import ./staircase { Rules, Staircase, Step }
import ./waiting_cost

pub table Preset | title: Str           | story: Str {
  too_deep       | "Too deep, too soon" | "The shelf is bare before Christmas."
  overbought     | "Overbought"         | "Far more stock than anyone wants."
  hit            | "The season's hit"   | "Scarce, and marked down out of habit."
  deal_hunters   | "Deal hunters"       | "Most shoppers know a cut is coming."
}

pub fn Preset.season(self) -> Season {
  match self {
    :too_deep => too_deep()
    :overbought => overbought()
    :hit => hit()
    :deal_hunters => deal_hunters()
  }
}

fn too_deep() -> Season {
  Season {
    shipment: Shipment { units: 1600, cost: 72.50, clearance: 35 },
    market: Market {
      traffic: [700, 850, 1900, 1500, 1250, 1700, 2300, 950],
      curve: curve([78, 66, 52, 38, 26, 17, 11, 7, 5]),
      waiting: Waiting { come_back: 35, hold_out: 30, days: 10 },
    },
    stairs: stairs([(0, 189.99), (18, 149.99), (35, 114.99), (49, 89.99)], Rules {
      floor: 75,
      min_days: 5,
    }),
  }
}

fn overbought() -> Season {
  Season {
    shipment: Shipment { units: 3200, cost: 54, clearance: 15 },
    market: Market {
      traffic: [600, 700, 1600, 1300, 1100, 1400, 1900, 1200],
      curve: curve([85, 72, 55, 36, 22, 14, 9, 6, 4]),
      waiting: Waiting { come_back: 50, hold_out: 15, days: 14 },
    },
    stairs: stairs([(0, 179.99), (20, 139.99), (49, 99.99)], Rules { floor: 60, min_days: 7 }),
  }
}

fn hit() -> Season {
  Season {
    shipment: Shipment { units: 3000, cost: 96, clearance: 60 },
    market: Market {
      traffic: [1100, 1300, 2700, 2100, 1700, 2200, 2900, 1000],
      curve: curve([90, 84, 76, 66, 55, 44, 33, 23, 14]),
      waiting: Waiting { come_back: 40, hold_out: 10, days: 7 },
    },
    stairs: stairs([(0, 199.99), (20, 159.99), (42, 129.99)], Rules { floor: 110, min_days: 7 }),
  }
}

fn deal_hunters() -> Season {
  Season {
    shipment: Shipment { units: 2600, cost: 68, clearance: 30 },
    market: Market {
      traffic: [900, 1100, 2400, 1800, 1200, 1500, 2000, 1400],
      curve: curve([70, 58, 46, 36, 28, 22, 17, 13, 10]),
      waiting: Waiting { come_back: 60, hold_out: 75, days: 21 },
    },
    stairs: stairs([(0, 199.99), (10, 174.99), (20, 149.99), (34, 124.99), (49, 94.99)], Rules {
      floor: 70,
      min_days: 4,
    }),
  }
}

fn curve(percents: [Percent]) -> Curve { Curve.of(percents) else panic("a preset's curve rises") }

fn stairs(steps: [(Int, Price)], rules: Rules) -> Staircase {
  Staircase.of(steps.map(((day, price)) => Step { day, price }), rules)
    else panic("a preset's steps break its rules")
}

test "each preset plays out as its story says" {
  expect forecast_of(too_deep()).sold_out_on() is some(day) and day < calendar.christmas
  expect forecast_of(overbought()).left > 1000
  expect forecast_of(hit()).turned_away() > 1000
  expect waiting_cost.bill(deal_hunters()).holdout_cost > 20_000
}
