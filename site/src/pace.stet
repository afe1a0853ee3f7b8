// How actual sales compare with the forecast, and the traffic that would explain the difference.
must not panic

import ./season { Season }
import ./shoppers { Count, Market, Visitors, max_traffic }

// The units sold on closed days, and the buyers that were expected on them, given enough stock.
pub data Pace { sold: Count, expected: Count }

pub fn of(season: Season) -> Pace {
  spec crowds = season.outlook().crowds()
  claim result.sold == season.closed.sum(day => day.sold)
  claim result.expected == crowds[..season.today()].sum(crowd => crowd.total())

  found = season.outlook().crowds()

  // This is why their sum fits in a Count.
  proof shoppers.buyers_fit_the_traffic(season.outlook())
  Pace { sold: season.sales().sum(), expected: found[..season.today()].sum(crowd => crowd.total()) }
}

// Such as "77.5%" or "200%", to the nearest tenth.
pub fn Pace.percentage(self) -> Text {
  if @expected == 0 { return "—" }
  tenths = @times(1000)
  whole = (tenths / 10).with_commas()
  if tenths % 10 == 0 { "{whole}%" } else { "{whole}.{tenths % 10}%" }
}

// A number times the exact ratio, to the nearest whole one, with halves going up.
fn Pace.times(self, number: Visitors) -> Int {
  proved require @expected > 0
  claim result >= 0
  claim (2 * result - 1) * @expected <= 2 * number * @sold < (2 * result + 1) * @expected

  (2 * number * @sold + @expected) / (2 * @expected)
}

pub data Match { season: Season, is_capped: Bool }

// Returns none if there's no ratio to go by, or no stock left to plan for.
pub fn matched(season: Season) -> Match? {
  spec pace = of(season)
  spec before = season.market.traffic
  claim (result is none)
    == (pace.sold == 0 or pace.expected == 0 or pace.sold == season.shipment.units)

  // Every week is scaled and capped, and nothing else changes.
  claim if result is some(found) {
    after = found.season.market.traffic
    found.season == Season { ..season, market: Market { ..season.market, traffic: after } }
      and (every week, visitors in before { after[week] == min(pace.times(visitors), 3000) })
      and found.is_capped == any visitors in before { pace.times(visitors) > 3000 }
  }

  so_far = of(season)
  if so_far.sold == 0 or so_far.expected == 0 or so_far.sold == season.shipment.units {
    return none
  }

  scaled = season.market.traffic.map(visitors => so_far.times(visitors))
  traffic = scaled.map(visitors => Visitors(min(visitors, max_traffic)))
  Match {
    season: Season { ..season, market: Market { ..season.market, traffic } },
    is_capped: scaled.any(visitors => visitors > max_traffic),
  }
}
