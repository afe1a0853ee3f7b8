// Seasons for the other tests: some that are easy to work by hand, and any at all from plain
// values.
import ./demand { Curve, Percent }
import ./money { Price }
import ./presets { Preset }
import ./season { Season, Shipment, Units }
import ./shoppers { Count, Market, Visitors, Waiting }
import ./staircase { Rules, Staircase, Step }

// A hundred people visit each day. A tenth would pay $200, and another tenth for each $20 off.
pub fn round_market(come_back: Percent = 50, hold_out: Percent = 20) -> Market {
  Market {
    traffic: List.filled(8, 700),
    curve: Curve.of([90, 80, 70, 60, 50, 40, 30, 20, 10]) else panic("this curve falls"),
    waiting: Waiting { come_back, hold_out, days: 7 },
  }
}

const round_rules = Rules { floor: 80, min_days: 7 }
const round_steps: List<(Int, Price)> = [(0, 200), (20, 160), (40, 120)]

// Each step is a day and a price.
pub fn stairs_of(steps: [(Int, Price)], rules: Rules = round_rules) -> Staircase {
  Staircase.of(steps.map(((day, price)) => Step { day, price }), rules)
    else panic("these steps break the rules")
}

pub fn round_stairs() -> Staircase { stairs_of(round_steps) }

// With enough stock it sells 186 at $200, 642 at $160 and 912 at $120, which is 1,740 in all.
pub fn round_season(units: Units = 2000) -> Season { season_of(round_steps, units: units) }

// The round season with other stairs. Nothing was sold on the days before `today`.
pub fn season_of(
  steps: [(Int, Price)],
  units: Units = 2000,
  rules: Rules = round_rules,
  today: Size = 0,
) -> Season {
  Season {
    shipment: Shipment { units, cost: 70, clearance: 30 },
    market: round_market(),
    stairs: stairs_of(steps, rules: rules),
  }.with_sales(List.filled(today, 0))
}

// All 500 would sell at $200, and the cut sells 314 of them for $40 less.
pub fn needless_cut() -> Season { season_of([(0, 200), (20, 160)], units: 500) }

// Seventeen days have closed. On the last four, 8 held out for $160 on day 20, and 40 would come
// back.
pub fn replanned(steps: [(Int, Price)]) -> Season {
  Season { ..round_season().with_sales(List.filled(17, 10)), stairs: stairs_of(steps) }
}

// The first screen's season, after two weeks that sold 62 where 80 were expected.
pub const slow_fortnight: List<Count> = [5, 4, 5, 4, 5, 5, 5, 6, 4, 4, 3, 4, 4, 4]

pub fn slow_season() -> Season { Preset.too_deep.season().with_sales(slow_fortnight) }

// A week later, which takes in Cut 1 on Nov 24.
pub const three_weeks: List<Count> = slow_fortnight + [10, 9, 10, 9, 100, 35, 36]

// Generated curves seldom fall and generated steps seldom keep the rules, so these are generated
// instead, and put in order.
pub data MarketParts { traffic: [Visitors; 8], percents: [Percent; 9], waiting: Waiting }
pub data StairsParts { rules: Rules, steps: List<Step> }

pub fn MarketParts.build(self) -> Market {
  Market {
    traffic: @traffic.map(visitors => visitors),
    curve: Curve.of(@percents.sorted().reversed()) else panic("a sorted curve falls"),
    waiting: @waiting,
  }
}

pub fn StairsParts.build(self) -> Staircase {
  days = @steps.map(step => step.day).sorted()
  prices = @steps.map(step => max(step.price, @rules.floor)).sorted().reversed()
  opening = Step { day: 0, price: prices.first() else money.highest_price }
  var stairs = Staircase.of([opening], @rules) else panic("one price over the floor is allowed")
  for i, day in days {
    stairs = stairs.after(:add(stairs.steps.size, Step { day, price: prices[i] })) else continue
  }

  stairs
}

pub fn StairsParts.in_round_season(self) -> Season { Season { ..round_season(), stairs: @build() } }

pub data SeasonParts { shipment: Shipment, market: MarketParts, stairs: StairsParts }

pub fn SeasonParts.build(self) -> Season {
  Season { shipment: @shipment, market: @market.build(), stairs: @stairs.build() }
}

type Today = Int where 0 <= it <= 56

// A season that has opened, and been planned again since. Its sales come round in turn until
// `today`, while the stock lasts.
pub data OpenedParts {
  season: SeasonParts,
  today: Today,
  sales: [u8; 5],
  new_cuts: List<Step>,
  new_waiting: Waiting,
}

pub fn OpenedParts.build(self) -> Season {
  season = @season.build()
  var sales = List<Count>()
  for day in 0..@today {
    sales.push(min(Int(@sales[day % 5]), season.shipment.units - sales.sum()))
  }

  var opened = season.with_sales(sales)
  opened.market.waiting = @new_waiting

  // The cuts that were still to come are dropped, unless there are no new ones.
  if @new_cuts.is_empty() { return opened }
  begun = season.stairs.steps.filter(step => step.day < max(@today, 1))
  var stairs = Staircase.of(begun, season.stairs.rules) else panic("these kept the rules before")
  for cut in @new_cuts.filter(step => step.day >= @today).sorted_by(step => step.day) {
    stairs = stairs.after(:add(stairs.steps.size, cut)) else continue
  }

  Season { ..opened, stairs }
}
