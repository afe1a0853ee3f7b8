// Why the cost of waiting is never negative.
part of waiting_cost

// The same units are sold, but later, and so for no more.
proof fn holdouts_never_pay(season: Season) {
  spec real = season.market.waiting
  spec eager = Waiting { ..real, hold_out: 0 }
  claim margin_of(season) <= played(season, eager).margin

  spec later = forecast_of(season).days
  spec sooner = played(season, eager).days
  spec heads = season.outlook_if(real).headcount()
  spec eager_heads = season.outlook_if(eager).headcount()
  prove every count in 1..=calendar.days {
    units_in(later, count) <= units_in(sooner, count)
      and (count < calendar.days or units_in(later, count) == units_in(sooner, count))
  } by {
    sales_follow_buyers(season, real, count)
    sales_follow_buyers(season, eager, count)
    headcount.holding_out_only_delays(heads, eager_heads, count)
    headcount.holding_out_only_delays(heads, eager_heads, min(count, season.today()))
  }

  selling_sooner_pays(later, sooner, calendar.days)
}

proof fn sales_follow_buyers(season: Season, newcomers: Waiting, count: Int) {
  require 1 <= count <= calendar.days

  spec heads = season.outlook_if(newcomers).headcount()
  spec past = min(count, season.today())
  spec total = season.closed[..past].sum(day => day.sold)
    + heads.buyers_before(count)
    - heads.buyers_before(past)
  claim units_in(played(season, newcomers).days, count) == min(total, season.shipment.units)

  spec wanted = buyers(season, newcomers)
  spec expected = season.outlook_if(newcomers).crowds()
  shoppers.crowds_add_up(season.outlook_if(newcomers), count)
  shoppers.crowds_add_up(season.outlook_if(newcomers), past)
  prove wanted[past..count] == expected[past..count]
  prove wanted[..past].sum(crowd => crowd.total()) == season.closed[..past].sum(day => day.sold)
  prove wanted[..count].sum(crowd => crowd.total()) == total
}

// While prices only fall, each unit of a lead in sales has earned at least the latest price.
proof fn selling_sooner_pays(later: [SalesDay], sooner: [SalesDay], count: Int) {
  require 1 <= count <= later.size, later.size == sooner.size
  require every i in 0..later.size { later[i].price == sooner[i].price }
  require every i in 1..later.size { later[i].price <= later[i - 1].price }
  require every n in 1..=later.size { units_in(later, n) <= units_in(sooner, n) }
  claim revenue_in(sooner, count) - revenue_in(later, count)
    >= later[count - 1].price * (units_in(sooner, count) - units_in(later, count))

  if count > 1 { selling_sooner_pays(later, sooner, count - 1) }
}
