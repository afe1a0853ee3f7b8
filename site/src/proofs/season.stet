// Why holdouts never raise the margin: the same units are sold, but later, and so for no more.
part of season

proof fn holdouts_never_pay(season: Season) {
  spec eager = season.with_waiting(season.market.waiting.come_back, 0)
  claim season.margin() <= eager.margin()

  spec later = season.forecast().days
  spec sooner = eager.forecast().days
  prove every count in 1..=calendar.days {
    units_in(later, count) <= units_in(sooner, count)
      and (count < calendar.days or units_in(later, count) == units_in(sooner, count))
  } by {
    sales_follow_buyers(season, count)
    sales_follow_buyers(eager, count)
    headcount.holding_out_only_delays(
      Headcount { market: season.market, stairs: season.stairs },
      Headcount { market: eager.market, stairs: eager.stairs },
      count,
    )
  }

  selling_sooner_pays(later, sooner, calendar.days)
}

spec fn units_in(days: [SalesDay], count: Int) -> Int {
  require 0 <= count <= days.size

  days[..count].sum(day => day.units())
}

spec fn revenue_in(days: [SalesDay], count: Int) -> Usd {
  require 0 <= count <= days.size

  days[..count].sum(day => day.price * day.units())
}

proof fn sales_follow_buyers(season: Season, count: Int) {
  require 1 <= count <= calendar.days

  spec rule = Headcount { market: season.market, stairs: season.stairs }
  claim units_in(season.forecast().days, count)
    == min(rule.buyers_before(count), season.shipment.units)

  shoppers.crowds_add_up(season.market, season.stairs, count)
}

// While prices only fall, each unit of a lead in sales has earned at least the latest price.
proof fn selling_sooner_pays(later: [SalesDay], sooner: [SalesDay], count: Int) {
  require 1 <= count <= later.size, later.size == sooner.size
  require every i in 0..later.size { later[i].price == sooner[i].price }
  require every i in 1..later.size { later[i].price <= later[i - 1].price }
  require every n in 1..=later.size { units_in(later, n) <= units_in(sooner, n) }
  claim revenue_in(sooner, count) - revenue_in(later, count)
    >= later[count - 1].price * (units_in(sooner, count) - units_in(later, count))

  if count > 1 { selling_sooner_pays(later, sooner, count - 1) }
}
