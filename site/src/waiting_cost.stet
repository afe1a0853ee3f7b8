// What shoppers who wait do to the margin.
must not panic

import ./calendar
import ./demand { Percent }
import ./forecasting {
  Margin, SalesDay, buyers, forecast_of, margin_of, played, revenue_in, units_in,
}
import ./headcount
import ./money { Usd }
import ./season { Season }
import ./shoppers { Waiting }

part proofs/waiting_cost

// Each kind of waiting is priced by playing the season again without it. It's too late to take it
// away from those who first came on closed days.
pub data WaitingBill { if_nobody_waited: Usd, comeback_gain: Usd, holdout_cost: Usd }

pub fn bill(season: Season) -> WaitingBill {
  spec come_back = season.market.waiting.come_back
  spec if_none_held_out = margin_if(season, come_back, 0)
  claim result.if_nobody_waited == margin_if(season, 0, 0)
  claim result.comeback_gain == if_none_held_out - margin_if(season, 0, 0)
  claim result.holdout_cost == if_none_held_out - margin_of(season)
  claim result.if_nobody_waited + result.comeback_gain - result.holdout_cost == margin_of(season)

  // Holding out never earns the store anything, whatever the rounding and however scarce the stock.
  claim result.holdout_cost >= 0 by { holdouts_never_pay(season) }

  var imagined = season.market.waiting
  imagined.hold_out = 0
  without_holdouts = played(season, imagined).margin
  imagined.come_back = 0
  if_nobody_waited = played(season, imagined).margin

  WaitingBill {
    if_nobody_waited,
    comeback_gain: without_holdouts - if_nobody_waited,
    holdout_cost: without_holdouts - margin_of(season),
  }
}

spec fn margin_if(season: Season, come_back: Percent, hold_out: Percent) -> Margin {
  played(season, Waiting { ..season.market.waiting, come_back, hold_out }).margin
}

// The holdouts whom the bill is about: those who first came on an open day, and got a unit. Any who
// have waited since a closed day are served ahead of them.
pub fn billed_holdouts(season: Season) -> Int {
  days = forecast_of(season).days
  earlier = buyers(season, Waiting { ..season.market.waiting, hold_out: 0 })
  List
    .filled_by(calendar.days, day => max(days[day].sold.held_out - earlier[day].held_out, 0))
    .sum()
}
