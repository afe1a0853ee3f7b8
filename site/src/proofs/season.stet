// Lemmas about a season's sales, and about its closed days.
part of season

// The same units are sold, but later, and so for no more.
proof fn holdouts_never_pay(season: Season) {
  spec real = season.market.waiting
  spec eager = Waiting { ..real, hold_out: 0 }
  claim season.margin() <= season.played(eager).margin

  spec later = season.forecast().days
  spec sooner = season.played(eager).days
  prove every count in 1..=calendar.days {
    units_in(later, count) <= units_in(sooner, count)
      and (count < calendar.days or units_in(later, count) == units_in(sooner, count))
  } by {
    sales_follow_buyers(season, real, count)
    sales_follow_buyers(season, eager, count)
    headcount.holding_out_only_delays(
      season.outlook_if(real).headcount(),
      season.outlook_if(eager).headcount(),
      count,
    )
    headcount.holding_out_only_delays(
      season.outlook_if(real).headcount(),
      season.outlook_if(eager).headcount(),
      min(count, season.today()),
    )
  }

  selling_sooner_pays(later, sooner, calendar.days)
}

spec fn units_in(days: [SalesDay], count: Int) -> Int {
  require 0 <= count <= days.size

  days[..count].sum(day => day.units())
}

spec fn revenue_in(days: [SalesDay], count: Int) -> Usd {
  require 0 <= count <= days.size

  days[..count].sum(day => day.price * day.units())
}

proof fn sales_follow_buyers(season: Season, newcomers: Waiting, count: Int) {
  require 1 <= count <= calendar.days

  spec heads = season.outlook_if(newcomers).headcount()
  spec past = min(count, season.today())
  spec buyers = season.closed[..past].sum(day => day.sold)
    + heads.buyers_before(count)
    - heads.buyers_before(past)
  claim units_in(season.played(newcomers).days, count) == min(buyers, season.shipment.units)

  spec wanted = season.buyers(newcomers)
  spec expected = season.outlook_if(newcomers).crowds()
  shoppers.crowds_add_up(season.outlook_if(newcomers), count)
  shoppers.crowds_add_up(season.outlook_if(newcomers), past)
  prove wanted[past..count] == expected[past..count]
  prove wanted[..past].sum(crowd => crowd.total()) == season.closed[..past].sum(day => day.sold)
  prove wanted[..count].sum(crowd => crowd.total()) == buyers
}

// While prices only fall, each unit of a lead in sales has earned at least the latest price.
proof fn selling_sooner_pays(later: [SalesDay], sooner: [SalesDay], count: Int) {
  require 1 <= count <= later.size, later.size == sooner.size
  require every i in 0..later.size { later[i].price == sooner[i].price }
  require every i in 1..later.size { later[i].price <= later[i - 1].price }
  require every n in 1..=later.size { units_in(later, n) <= units_in(sooner, n) }
  claim revenue_in(sooner, count) - revenue_in(later, count)
    >= later[count - 1].price * (units_in(sooner, count) - units_in(later, count))

  if count > 1 { selling_sooner_pays(later, sooner, count - 1) }
}

// A staircase never repeats a price, so its prices up to a day say where its steps are.
proof fn prices_fix_the_steps(mine: Staircase, other: Staircase, today: Int) {
  require 0 <= today <= calendar.days

  spec is_priced_alike = every day in 0..today {
    other.step_on(day).price == mine.step_on(day).price
  }

  claim if is_priced_alike {
    every step in mine.steps { step.day >= today or other.steps.has(step) }
  }

  if is_priced_alike {
    prove every i in 0..mine.steps.size {
      mine.steps[i].day >= today or other.steps.has(mine.steps[i])
    } by {
      step = mine.steps[i]
      if step.day < today {
        // The other has this step's price on its day. Had that begun sooner, so would this step.
        found = other.step_on(step.day)
        prove other.step_on(found.day) == found
      }
    }
  }
}

spec fn is_kept_before(steps: [Step], rules: Rules, today: Int) -> Bool {
  every i in 0..steps.size {
    steps[i].day >= today
      or (steps[i].price >= rules.floor
        and (i == 0 or steps[i].day - steps[i - 1].day >= rules.min_days))
  }
}

proof fn rules_that_are_kept_move_nothing(stairs: Staircase, rules: Rules, today: Int) {
  spec fitted = stairs.under(rules)
  claim if is_kept_before(stairs.steps, rules, today) { have_same_past(stairs, fitted, today) }

  if is_kept_before(stairs.steps, rules, today) {
    // A step is only lifted or put off if it must be, so each of these stays, from the first on.
    prove every i in 0..stairs.steps.size {
      if stairs.steps[i].day < today {
        i < fitted.steps.size and fitted.steps[i] == stairs.steps[i]
      }
    }
  }
}

// `entered` is the season with more days closed, each with the units and the cut that were
// forecast.
spec fn is_closed_as_forecast(entered: Season, season: Season) -> Bool {
  entered.shipment == season.shipment
    and entered.today() >= season.today()
    and headcount.wait_alike(season.outlook().headcount(), entered.outlook().headcount())
    and every day, past in entered.closed { past.sold == season.forecast().days[day].units() }
}

proof fn open_day_sells(season: Season, day: Int) {
  require season.today() <= day < calendar.days

  spec days = season.forecast().days
  spec heads = season.outlook().headcount()
  claim days[day].units() == min(heads.buyers(day), season.shipment.units - units_in(days, day))

  spec wanted = season.buyers(season.market.waiting)
  prove wanted[day].total() == heads.buyers(day)
  prove days[day].wanted == wanted[day]
  prove units_in(days, day) + days[day].units() + days[day].left == season.shipment.units
}

proof fn sells_as_forecast(entered: Season, season: Season, count: Int) {
  require is_closed_as_forecast(entered, season), 0 <= count <= calendar.days

  spec before = season.forecast().days
  spec after = entered.forecast().days
  claim units_in(after, count) == units_in(before, count)
  claim revenue_in(after, count) == revenue_in(before, count)

  if count > 0 {
    day = count - 1
    sells_as_forecast(entered, season, day)
    if day >= entered.today() {
      open_day_sells(season, day)
      open_day_sells(entered, day)
      headcount.alike_buyers(season.outlook().headcount(), entered.outlook().headcount(), day)
    }

    prove after[day].units() == before[day].units() and after[day].price == before[day].price
  }
}
