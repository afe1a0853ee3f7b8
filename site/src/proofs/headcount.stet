// Lemmas about the running totals of shoppers.
part of headcount

pub proof fn one_more_day(rule: Headcount, day: Int) {
  require day >= 0
  claim rule.willing_parts_before(day + 1)
    == rule.willing_parts_before(day) + rule.willing_parts(day)
  claim rule.holdout_parts_before(day + 1)
    == rule.holdout_parts_before(day) + rule.holdout_parts(day)
  claim rule.comeback_parts_before(day + 1)
    == rule.comeback_parts_before(day) + rule.comeback_parts(day)
}

// Those who began to wait on the days before `until`, and have returned before the day `by`.
spec fn Headcount.holdouts_back(self, by: Int, until: Int) -> Int {
  range_list(0, until).sum(day => if @awaited(day).day < by { @holdouts(day) } else { 0 })
}

spec fn Headcount.comebacks_back(self, by: Int, until: Int) -> Int {
  range_list(0, until)
    .sum(day => if @awaited(day).day < by and @is_price_met(day) { @comebacks(day) } else { 0 })
}

proof fn one_more_day_of_returns(rule: Headcount, by: Int, until: Int) {
  require until >= 0
  claim rule.holdouts_back(by + 1, until)
    == rule.holdouts_back(by, until) + rule.holdouts_due(by, until)
  claim rule.comebacks_back(by + 1, until)
    == rule.comebacks_back(by, until) + rule.comebacks_due(by, until)

  if until > 0 { one_more_day_of_returns(rule, by, until - 1) }
}

proof fn only_wait_for_a_cut(rule: Headcount, day: Int) {
  require day >= 0
  claim if rule.awaited(day).day <= day { rule.holdouts(day) == 0 and rule.comebacks(day) == 0 }
}

// Nobody returns before they've left, and every holdout is back by New Year.
proof fn returns_follow_waits(rule: Headcount, by: Int, until: Int) {
  require by >= 0, until >= 0
  claim 0 <= rule.holdouts_back(by, until) <= rule.holdout_parts_before(min(by, until)) / 100
  claim 0
    <= rule.comebacks_back(by, until)
    <= rule.comeback_parts_before(min(by, until)) / returning_shopper
  claim if by == calendar.days {
    rule.holdouts_back(by, until) == rule.holdout_parts_before(min(by, until)) / 100
  }

  if until > 0 {
    returns_follow_waits(rule, by, until - 1)
    only_wait_for_a_cut(rule, until - 1)
  }
}

// The buyers so far are the willing, less those who are still holding out, plus the comebacks.
proof fn buyers_so_far(rule: Headcount, day: Int) {
  require day >= 0
  claim rule.buyers_before(day)
    == rule.willing_parts_before(day) / willing_shopper
      - rule.holdout_parts_before(day) / 100
      + rule.holdouts_back(day, calendar.days)
      + rule.comebacks_back(day, calendar.days)

  if day > 0 {
    buyers_so_far(rule, day - 1)
    one_more_day_of_returns(rule, day - 1, calendar.days)
  } else {
    returns_follow_waits(rule, 0, calendar.days)
  }
}

// No visitor is both willing on the day and priced out.
proof fn parts_fit_visitors(rule: Headcount, day: Int) {
  require day >= 0
  claim 100 * rule.willing_parts_before(day) + rule.comeback_parts_before(day)
    <= 100 * whole_share * rule.visitors_before(day)

  if day > 0 { parts_fit_visitors(rule, day - 1) }
}

pub proof fn buyers_fit_visitors(rule: Headcount, day: Int) {
  require 0 <= day <= calendar.days
  claim 7 * rule.buyers_before(day) <= rule.visitors_before(day)

  buyers_so_far(rule, day)
  returns_follow_waits(rule, day, calendar.days)
  parts_fit_visitors(rule, day)
}

// A week's seven days have all of its traffic.
pub proof fn visitors_in_weeks(rule: Headcount, weeks: Int) {
  require 0 <= weeks <= calendar.weeks
  claim rule.visitors_before(7 * weeks) == 7 * rule.market.traffic[..weeks].sum()

  if weeks > 0 {
    visitors_in_weeks(rule, weeks - 1)
    prove every day in 0..=7 {
      rule.visitors_before(7 * (weeks - 1) + day)
        == rule.visitors_before(7 * (weeks - 1)) + day * rule.market.traffic[weeks - 1]
    }
  }
}

pub proof fn returns_are_on_cut_days(rule: Headcount, due: Int, until: Int) {
  require until >= 0
  require not rule.stairs.steps[1..].any(cut => cut.day == due)
  require not rule.closed.any(past => past.awaited?.day == due)
  claim rule.holdouts_due(due, until) == 0 and rule.comebacks_due(due, until) == 0

  if until > 0 {
    returns_are_on_cut_days(rule, due, until - 1)
    only_wait_for_a_cut(rule, until - 1)
  }
}

// The two differ only in that nobody in `eager` begins to hold out on an open day.
pub spec fn is_without_holdouts(eager: Headcount, rule: Headcount) -> Bool {
  eager.stairs == rule.stairs
    and eager.market == rule.market
    and eager.closed == rule.closed
    and eager.newcomers == Waiting { ..rule.newcomers, hold_out: 0 }
}

proof fn totals_without_holdouts(rule: Headcount, eager: Headcount, day: Int) {
  require is_without_holdouts(eager, rule), day >= 0
  claim eager.willing_parts_before(day) == rule.willing_parts_before(day)
  claim eager.comeback_parts_before(day) == rule.comeback_parts_before(day)
  claim eager.holdout_parts_before(day) == rule.holdout_parts_before(min(day, rule.closed.size))

  if day > 0 {
    totals_without_holdouts(rule, eager, day - 1)
    one_more_day(eager, day - 1)
  }
}

// The holdouts that `eager` lacks are all from open days, and none is back before it has left.
proof fn returns_without_holdouts(rule: Headcount, eager: Headcount, by: Int, until: Int) {
  require is_without_holdouts(eager, rule), by >= 0, until >= 0

  spec days = min(by, until)
  claim eager.comebacks_back(by, until) == rule.comebacks_back(by, until)
  claim 0
    <= rule.holdouts_back(by, until) - eager.holdouts_back(by, until)
    <= rule.holdout_parts_before(days) / 100 - eager.holdout_parts_before(days) / 100

  if until > 0 {
    returns_without_holdouts(rule, eager, by, until - 1)
    totals_without_holdouts(rule, eager, until - 1)
    totals_without_holdouts(rule, eager, until)
    only_wait_for_a_cut(rule, until - 1)
    only_wait_for_a_cut(eager, until - 1)
    prove eager.awaited(until - 1) == rule.awaited(until - 1)
    prove eager.is_price_met(until - 1) == rule.is_price_met(until - 1)
    prove eager.comebacks(until - 1) == rule.comebacks(until - 1)
    prove eager.holdouts(until - 1)
      == if until <= rule.closed.size { rule.holdouts(until - 1) } else { 0 }
  }
}

// Holding out moves buyers later, neither loses nor adds any, and leaves the closed days alone.
pub proof fn holding_out_only_delays(rule: Headcount, eager: Headcount, day: Int) {
  require is_without_holdouts(eager, rule), 0 <= day <= calendar.days
  claim rule.buyers_before(day) <= eager.buyers_before(day)
  claim if day <= rule.closed.size or day == calendar.days {
    rule.buyers_before(day) == eager.buyers_before(day)
  }

  buyers_so_far(rule, day)
  buyers_so_far(eager, day)
  returns_follow_waits(rule, day, calendar.days)
  returns_follow_waits(eager, day, calendar.days)
  totals_without_holdouts(rule, eager, day)
  returns_without_holdouts(rule, eager, day, calendar.days)
}

pub proof fn nobody_is_due_at_zero(rule: Headcount, due: Int, until: Int) {
  spec today = rule.closed.size

  require until >= today

  claim if rule.newcomers.hold_out == 0 {
    rule.holdouts_due(due, until) == rule.holdouts_due(due, today)
  }

  claim if rule.newcomers.come_back == 0 {
    rule.comebacks_due(due, until) == rule.comebacks_due(due, today)
  }

  if until > today {
    nobody_is_due_at_zero(rule, due, until - 1)
    one_more_day(rule, until - 1)
  }
}

// The two may have closed different days, but each day's visitors wait for the same cut in both.
pub spec fn wait_alike(rule: Headcount, other: Headcount) -> Bool {
  other.stairs == rule.stairs
    and other.market == rule.market
    and rule.newcomers == rule.market.waiting
    and other.newcomers == rule.market.waiting
    and every day in 0..calendar.days { other.awaited(day) == rule.awaited(day) }
}

pub proof fn alike_totals(rule: Headcount, other: Headcount, day: Int) {
  require wait_alike(rule, other), 0 <= day <= calendar.days
  claim other.willing_parts_before(day) == rule.willing_parts_before(day)
  claim other.holdout_parts_before(day) == rule.holdout_parts_before(day)
  claim other.comeback_parts_before(day) == rule.comeback_parts_before(day)

  if day > 0 {
    alike_totals(rule, other, day - 1)
    one_more_day(rule, day - 1)
    one_more_day(other, day - 1)
    prove other.awaited(day - 1) == rule.awaited(day - 1)
  }
}

proof fn alike_returns(rule: Headcount, other: Headcount, due: Int, until: Int) {
  require wait_alike(rule, other), 0 <= until <= calendar.days
  claim other.holdouts_due(due, until) == rule.holdouts_due(due, until)
  claim other.comebacks_due(due, until) == rule.comebacks_due(due, until)

  if until > 0 {
    alike_returns(rule, other, due, until - 1)
    alike_totals(rule, other, until - 1)
    alike_totals(rule, other, until)
    prove other.awaited(until - 1) == rule.awaited(until - 1)
    prove other.is_price_met(until - 1) == rule.is_price_met(until - 1)
    prove other.holdouts(until - 1) == rule.holdouts(until - 1)
    prove other.comebacks(until - 1) == rule.comebacks(until - 1)
  }
}

pub proof fn alike_buyers(rule: Headcount, other: Headcount, day: Int) {
  require wait_alike(rule, other), 0 <= day < calendar.days
  claim other.buyers(day) == rule.buyers(day)

  alike_totals(rule, other, day)
  alike_totals(rule, other, day + 1)
  alike_returns(rule, other, day, calendar.days)
}
