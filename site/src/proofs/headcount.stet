// Lemmas about the running totals of shoppers.
part of headcount

pub proof fn one_more_day(rule: Headcount, day: Int) {
  require day >= 0
  claim rule.willing_parts_before(day + 1)
    == rule.willing_parts_before(day) + rule.willing_parts(day)
  claim rule.holdout_parts_before(day + 1)
    == rule.holdout_parts_before(day) + rule.holdout_parts(day)
  claim rule.comeback_parts_before(day + 1)
    == rule.comeback_parts_before(day) + rule.comeback_parts(day)
}

// Those who began to wait on the days before `until`, and have returned before the day `by`.
spec fn Headcount.holdouts_back(self, by: Int, until: Int) -> Int {
  range_list(0, until).sum(day => if @awaited(day).day < by { @holdouts(day) } else { 0 })
}

spec fn Headcount.comebacks_back(self, by: Int, until: Int) -> Int {
  range_list(0, until)
    .sum(day => if @awaited(day).day < by and @is_price_met(day) { @comebacks(day) } else { 0 })
}

proof fn one_more_day_of_returns(rule: Headcount, by: Int, until: Int) {
  require until >= 0
  claim rule.holdouts_back(by + 1, until)
    == rule.holdouts_back(by, until) + rule.holdouts_due(by, until)
  claim rule.comebacks_back(by + 1, until)
    == rule.comebacks_back(by, until) + rule.comebacks_due(by, until)

  if until > 0 { one_more_day_of_returns(rule, by, until - 1) }
}

proof fn only_wait_for_a_cut(rule: Headcount, day: Int) {
  require day >= 0
  claim if rule.awaited(day).day <= day { rule.holdouts(day) == 0 and rule.comebacks(day) == 0 }

  one_more_day(rule, day)
}

// Nobody returns before they've left, and every holdout is back by New Year.
proof fn returns_follow_waits(rule: Headcount, by: Int, until: Int) {
  require by >= 0, until >= 0
  claim 0 <= rule.holdouts_back(by, until) <= rule.holdout_parts_before(min(by, until)) / 100
  claim 0
    <= rule.comebacks_back(by, until)
    <= rule.comeback_parts_before(min(by, until)) / returning_shopper
  claim if by == calendar.days {
    rule.holdouts_back(by, until) == rule.holdout_parts_before(min(by, until)) / 100
  }

  if until > 0 {
    returns_follow_waits(rule, by, until - 1)
    only_wait_for_a_cut(rule, until - 1)
  }
}

// The buyers so far are the willing, less those who are still holding out, plus the comebacks.
proof fn buyers_so_far(rule: Headcount, day: Int) {
  require day >= 0
  claim rule.buyers_before(day)
    == rule.willing_parts_before(day) / willing_shopper
      - rule.holdout_parts_before(day) / 100
      + rule.holdouts_back(day, calendar.days)
      + rule.comebacks_back(day, calendar.days)

  if day > 0 {
    buyers_so_far(rule, day - 1)
    one_more_day_of_returns(rule, day - 1, calendar.days)
  } else {
    returns_follow_waits(rule, 0, calendar.days)
  }
}

// No visitor is both willing on the day and priced out.
proof fn parts_fit_visitors(rule: Headcount, day: Int) {
  require day >= 0
  claim 100 * rule.willing_parts_before(day) + rule.comeback_parts_before(day)
    <= 100 * whole_share * rule.visitors_before(day)

  if day > 0 { parts_fit_visitors(rule, day - 1) }
}

pub proof fn buyers_fit_visitors(rule: Headcount, day: Int) {
  require 0 <= day <= calendar.days
  claim 7 * rule.buyers_before(day) <= rule.visitors_before(day)

  buyers_so_far(rule, day)
  returns_follow_waits(rule, day, calendar.days)
  parts_fit_visitors(rule, day)
}

// A week's seven days have all of its traffic.
pub proof fn visitors_in_weeks(rule: Headcount, weeks: Int) {
  require 0 <= weeks <= calendar.weeks
  claim rule.visitors_before(7 * weeks) == 7 * rule.market.traffic[..weeks].sum()

  if weeks > 0 {
    visitors_in_weeks(rule, weeks - 1)
    prove every day in 0..=7 {
      rule.visitors_before(7 * (weeks - 1) + day)
        == rule.visitors_before(7 * (weeks - 1)) + day * rule.market.traffic[weeks - 1]
    }
  }
}

pub proof fn returns_are_on_cut_days(rule: Headcount, due: Int, until: Int) {
  require until >= 0
  require not rule.stairs.steps[1..].any(cut => cut.day == due)
  require not rule.closed.any(past => past.awaited?.day == due)
  claim rule.holdouts_due(due, until) == 0 and rule.comebacks_due(due, until) == 0

  if until > 0 {
    returns_are_on_cut_days(rule, due, until - 1)
    only_wait_for_a_cut(rule, until - 1)
  }
}

// The two differ only in that nobody in `eager` begins to hold out on an open day.
pub spec fn is_without_holdouts(eager: Headcount, rule: Headcount) -> Bool {
  eager.stairs == rule.stairs
    and eager.market == rule.market
    and eager.closed == rule.closed
    and eager.newcomers == Waiting { ..rule.newcomers, hold_out: 0 }
}

proof fn totals_without_holdouts(rule: Headcount, eager: Headcount, day: Int) {
  require is_without_holdouts(eager, rule), day >= 0
  claim eager.willing_parts_before(day) == rule.willing_parts_before(day)
  claim eager.comeback_parts_before(day) == rule.comeback_parts_before(day)
  claim eager.holdout_parts_before(day) == rule.holdout_parts_before(min(day, rule.closed.size))

  if day > 0 {
    totals_without_holdouts(rule, eager, day - 1)
    one_more_day(eager, day - 1)
  }
}

// Holding out moves buyers later, neither loses nor adds any, and leaves the closed days alone.
pub proof fn holding_out_only_delays(rule: Headcount, eager: Headcount, day: Int) {
  require is_without_holdouts(eager, rule), 0 <= day <= calendar.days
  claim rule.buyers_before(day) <= eager.buyers_before(day)
  claim if day <= rule.closed.size or day == calendar.days {
    rule.buyers_before(day) == eager.buyers_before(day)
  }

  buyers_so_far(rule, day)
  buyers_so_far(eager, day)
  returns_follow_waits(rule, day, calendar.days)
  returns_follow_waits(eager, day, calendar.days)
  totals_without_holdouts(rule, eager, day)
}

pub proof fn nobody_is_due_at_zero(rule: Headcount, due: Int, until: Int) {
  spec today = rule.closed.size

  require until >= today

  claim if rule.newcomers.hold_out == 0 {
    rule.holdouts_due(due, until) == rule.holdouts_due(due, today)
  }

  claim if rule.newcomers.come_back == 0 {
    rule.comebacks_due(due, until) == rule.comebacks_due(due, today)
  }

  if until > today {
    nobody_is_due_at_zero(rule, due, until - 1)
    one_more_day(rule, until - 1)
  }
}
