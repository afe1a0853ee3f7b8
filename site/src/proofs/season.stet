// Why holdouts never raise the margin: the same units are sold, but later, and so for no more.
part of season

proof fn holdouts_never_pay(season: Season) {
  spec real = season.market.waiting
  spec eager = Waiting { ..real, hold_out: 0 }
  claim season.margin() <= season.played(eager).margin

  spec later = season.forecast().days
  spec sooner = season.played(eager).days
  prove every count in 1..=calendar.days {
    units_in(later, count) <= units_in(sooner, count)
      and (count < calendar.days or units_in(later, count) == units_in(sooner, count))
  } by {
    sales_follow_buyers(season, real, count)
    sales_follow_buyers(season, eager, count)
    headcount.holding_out_only_delays(season.rule(real), season.rule(eager), count)
    headcount.holding_out_only_delays(
      season.rule(real),
      season.rule(eager),
      min(count, season.today()),
    )
  }

  selling_sooner_pays(later, sooner, calendar.days)
}

spec fn units_in(days: [SalesDay], count: Int) -> Int {
  require 0 <= count <= days.size

  days[..count].sum(day => day.units())
}

spec fn revenue_in(days: [SalesDay], count: Int) -> Usd {
  require 0 <= count <= days.size

  days[..count].sum(day => day.price * day.units())
}

spec fn Season.rule(self, newcomers: Waiting) -> Headcount {
  Headcount { market: @market, stairs: @stairs, closed: @closed, newcomers }
}

proof fn sales_follow_buyers(season: Season, newcomers: Waiting, count: Int) {
  require 1 <= count <= calendar.days

  spec rule = season.rule(newcomers)
  spec past = min(count, season.today())
  spec buyers = season.closed[..past].sum(day => day.sold)
    + rule.buyers_before(count)
    - rule.buyers_before(past)
  claim units_in(season.played(newcomers).days, count) == min(buyers, season.shipment.units)

  shoppers.crowds_add_up(rule, count)
  shoppers.crowds_add_up(rule, past)
}

// While prices only fall, each unit of a lead in sales has earned at least the latest price.
proof fn selling_sooner_pays(later: [SalesDay], sooner: [SalesDay], count: Int) {
  require 1 <= count <= later.size, later.size == sooner.size
  require every i in 0..later.size { later[i].price == sooner[i].price }
  require every i in 1..later.size { later[i].price <= later[i - 1].price }
  require every n in 1..=later.size { units_in(later, n) <= units_in(sooner, n) }
  claim revenue_in(sooner, count) - revenue_in(later, count)
    >= later[count - 1].price * (units_in(sooner, count) - units_in(later, count))

  if count > 1 { selling_sooner_pays(later, sooner, count - 1) }
}
