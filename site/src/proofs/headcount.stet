// Lemmas about the running totals of shoppers.
part of headcount

pub proof fn one_more_day(heads: Headcount, day: Int) {
  require day >= 0
  claim heads.willing_parts_before(day + 1)
    == heads.willing_parts_before(day) + heads.willing_parts(day)
  claim heads.holdout_parts_before(day + 1)
    == heads.holdout_parts_before(day) + heads.holdout_parts(day)
  claim heads.comeback_parts_before(day + 1)
    == heads.comeback_parts_before(day) + heads.comeback_parts(day)
}

// Those who began to wait on the days before `until`, and have returned before the day `by`.
spec fn Headcount.holdouts_back(self, by: Int, until: Int) -> Int {
  range_list(0, until).sum(day => if @awaited(day).day < by { @holdouts(day) } else { 0 })
}

spec fn Headcount.comebacks_back(self, by: Int, until: Int) -> Int {
  range_list(0, until)
    .sum(day => if @awaited(day).day < by and @is_price_met(day) { @comebacks(day) } else { 0 })
}

proof fn one_more_day_of_returns(heads: Headcount, by: Int, until: Int) {
  require until >= 0
  claim heads.holdouts_back(by + 1, until)
    == heads.holdouts_back(by, until) + heads.holdouts_due(by, until)
  claim heads.comebacks_back(by + 1, until)
    == heads.comebacks_back(by, until) + heads.comebacks_due(by, until)

  if until > 0 { one_more_day_of_returns(heads, by, until - 1) }
}

proof fn only_wait_for_a_cut(heads: Headcount, day: Int) {
  require day >= 0
  claim if heads.awaited(day).day <= day { heads.holdouts(day) == 0 and heads.comebacks(day) == 0 }
}

// Nobody returns before they've left, and every holdout is back by New Year.
proof fn returns_follow_waits(heads: Headcount, by: Int, until: Int) {
  require by >= 0, until >= 0
  claim 0 <= heads.holdouts_back(by, until) <= heads.holdout_parts_before(min(by, until)) / 100
  claim 0
    <= heads.comebacks_back(by, until)
    <= heads.comeback_parts_before(min(by, until)) / returning_shopper
  claim if by == calendar.days {
    heads.holdouts_back(by, until) == heads.holdout_parts_before(min(by, until)) / 100
  }

  if until > 0 {
    returns_follow_waits(heads, by, until - 1)
    only_wait_for_a_cut(heads, until - 1)
  }
}

// The buyers so far are the willing, less those who are still holding out, plus the comebacks.
proof fn buyers_so_far(heads: Headcount, day: Int) {
  require day >= 0
  claim heads.buyers_before(day)
    == heads.willing_parts_before(day) / willing_shopper
      - heads.holdout_parts_before(day) / 100
      + heads.holdouts_back(day, calendar.days)
      + heads.comebacks_back(day, calendar.days)

  if day > 0 {
    buyers_so_far(heads, day - 1)
    one_more_day_of_returns(heads, day - 1, calendar.days)
  } else {
    returns_follow_waits(heads, 0, calendar.days)
  }
}

// No visitor is both willing on the day and priced out.
proof fn parts_fit_visitors(heads: Headcount, day: Int) {
  require day >= 0
  claim 100 * heads.willing_parts_before(day) + heads.comeback_parts_before(day)
    <= 100 * whole_share * heads.visitors_before(day)

  if day > 0 { parts_fit_visitors(heads, day - 1) }
}

pub proof fn buyers_fit_visitors(heads: Headcount, day: Int) {
  require 0 <= day <= calendar.days
  claim 7 * heads.buyers_before(day) <= heads.visitors_before(day)

  buyers_so_far(heads, day)
  returns_follow_waits(heads, day, calendar.days)
  parts_fit_visitors(heads, day)
}

// A week's seven days have all of its traffic.
pub proof fn visitors_in_weeks(heads: Headcount, weeks: Int) {
  require 0 <= weeks <= calendar.weeks
  claim heads.visitors_before(7 * weeks) == 7 * heads.market.traffic[..weeks].sum()

  if weeks > 0 {
    visitors_in_weeks(heads, weeks - 1)
    prove every day in 0..=7 {
      heads.visitors_before(7 * (weeks - 1) + day)
        == heads.visitors_before(7 * (weeks - 1)) + day * heads.market.traffic[weeks - 1]
    }
  }
}

pub proof fn returns_are_on_cut_days(heads: Headcount, due: Int, until: Int) {
  require until >= 0
  require not heads.stairs.steps[1..].any(cut => cut.day == due)
  require not heads.closed.any(past => past.awaited?.day == due)
  claim heads.holdouts_due(due, until) == 0 and heads.comebacks_due(due, until) == 0

  if until > 0 {
    returns_are_on_cut_days(heads, due, until - 1)
    only_wait_for_a_cut(heads, until - 1)
  }
}

// The two differ only in that nobody in `eager` begins to hold out on an open day.
pub spec fn is_without_holdouts(eager: Headcount, heads: Headcount) -> Bool {
  eager.stairs == heads.stairs
    and eager.market == heads.market
    and eager.closed == heads.closed
    and eager.newcomers == Waiting { ..heads.newcomers, hold_out: 0 }
}

proof fn totals_without_holdouts(heads: Headcount, eager: Headcount, day: Int) {
  require is_without_holdouts(eager, heads), day >= 0
  claim eager.willing_parts_before(day) == heads.willing_parts_before(day)
  claim eager.comeback_parts_before(day) == heads.comeback_parts_before(day)
  claim eager.holdout_parts_before(day) == heads.holdout_parts_before(min(day, heads.closed.size))

  if day > 0 {
    totals_without_holdouts(heads, eager, day - 1)
    one_more_day(eager, day - 1)
  }
}

// The holdouts that `eager` lacks are all from open days, and none is back before it has left.
proof fn returns_without_holdouts(heads: Headcount, eager: Headcount, by: Int, until: Int) {
  require is_without_holdouts(eager, heads), by >= 0, until >= 0

  spec days = min(by, until)
  claim eager.comebacks_back(by, until) == heads.comebacks_back(by, until)
  claim 0
    <= heads.holdouts_back(by, until) - eager.holdouts_back(by, until)
    <= heads.holdout_parts_before(days) / 100 - eager.holdout_parts_before(days) / 100

  if until > 0 {
    returns_without_holdouts(heads, eager, by, until - 1)
    totals_without_holdouts(heads, eager, until - 1)
    totals_without_holdouts(heads, eager, until)
    only_wait_for_a_cut(heads, until - 1)
    only_wait_for_a_cut(eager, until - 1)
    prove eager.awaited(until - 1) == heads.awaited(until - 1)
    prove eager.is_price_met(until - 1) == heads.is_price_met(until - 1)
    prove eager.comebacks(until - 1) == heads.comebacks(until - 1)
    prove eager.holdouts(until - 1)
      == if until <= heads.closed.size { heads.holdouts(until - 1) } else { 0 }
  }
}

// Holding out moves buyers later, neither loses nor adds any, and leaves the closed days alone.
pub proof fn holding_out_only_delays(heads: Headcount, eager: Headcount, day: Int) {
  require is_without_holdouts(eager, heads), 0 <= day <= calendar.days
  claim heads.buyers_before(day) <= eager.buyers_before(day)
  claim if day <= heads.closed.size or day == calendar.days {
    heads.buyers_before(day) == eager.buyers_before(day)
  }

  buyers_so_far(heads, day)
  buyers_so_far(eager, day)
  returns_follow_waits(heads, day, calendar.days)
  returns_follow_waits(eager, day, calendar.days)
  totals_without_holdouts(heads, eager, day)
  returns_without_holdouts(heads, eager, day, calendar.days)
}

pub proof fn nobody_is_due_at_zero(heads: Headcount, due: Int, until: Int) {
  spec today = heads.closed.size

  require until >= today

  claim if heads.newcomers.hold_out == 0 {
    heads.holdouts_due(due, until) == heads.holdouts_due(due, today)
  }

  claim if heads.newcomers.come_back == 0 {
    heads.comebacks_due(due, until) == heads.comebacks_due(due, today)
  }

  if until > today {
    nobody_is_due_at_zero(heads, due, until - 1)
    one_more_day(heads, until - 1)
  }
}

// The two may have closed different days, but each day's visitors wait for the same cut in both.
pub spec fn wait_alike(heads: Headcount, other: Headcount) -> Bool {
  other.stairs == heads.stairs
    and other.market == heads.market
    and heads.newcomers == heads.market.waiting
    and other.newcomers == heads.market.waiting
    and every day in 0..calendar.days { other.awaited(day) == heads.awaited(day) }
}

pub proof fn alike_totals(heads: Headcount, other: Headcount, day: Int) {
  require wait_alike(heads, other), 0 <= day <= calendar.days
  claim other.willing_parts_before(day) == heads.willing_parts_before(day)
  claim other.holdout_parts_before(day) == heads.holdout_parts_before(day)
  claim other.comeback_parts_before(day) == heads.comeback_parts_before(day)

  if day > 0 {
    alike_totals(heads, other, day - 1)
    one_more_day(heads, day - 1)
    one_more_day(other, day - 1)
    prove other.awaited(day - 1) == heads.awaited(day - 1)
  }
}

proof fn alike_returns(heads: Headcount, other: Headcount, due: Int, until: Int) {
  require wait_alike(heads, other), 0 <= until <= calendar.days
  claim other.holdouts_due(due, until) == heads.holdouts_due(due, until)
  claim other.comebacks_due(due, until) == heads.comebacks_due(due, until)

  if until > 0 {
    alike_returns(heads, other, due, until - 1)
    alike_totals(heads, other, until - 1)
    alike_totals(heads, other, until)
    prove other.awaited(until - 1) == heads.awaited(until - 1)
    prove other.is_price_met(until - 1) == heads.is_price_met(until - 1)
    prove other.holdouts(until - 1) == heads.holdouts(until - 1)
    prove other.comebacks(until - 1) == heads.comebacks(until - 1)
  }
}

pub proof fn alike_buyers(heads: Headcount, other: Headcount, day: Int) {
  require wait_alike(heads, other), 0 <= day < calendar.days
  claim other.buyers(day) == heads.buyers(day)

  alike_totals(heads, other, day)
  alike_totals(heads, other, day + 1)
  alike_returns(heads, other, day, calendar.days)
}
