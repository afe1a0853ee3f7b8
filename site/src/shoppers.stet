// Who comes to the shelf each day wanting to buy, whether or not there's any stock.
must not panic

import ./calendar { Day }
import ./closed_days { ClosedDay }
import ./demand { Curve, Percent }
import ./headcount { Headcount }
import ./staircase { Staircase, Step }

pub const max_traffic = 3000
pub const max_shoppers = calendar.weeks * max_traffic
pub const max_wait = 28

pub type Visitors = Int where 0 <= it <= max_traffic
pub type WaitDays = Int where 0 <= it <= max_wait

// A shopper who waits looks `days` ahead, and comes back on the day of the deepest cut in that
// time. If no cut is due, nobody waits.
pub data Waiting {
  // Of those who can't pay today's price and could pay that one, how many come back.
  come_back: Percent,
  // Of those who could pay today's price, how many hold out for that one.
  hold_out: Percent,
  days: WaitDays,
}

// A week's visitors are spread evenly over its days.
pub data Market { traffic: List<Visitors>, curve: Curve, waiting: Waiting }
  where traffic.size == calendar.weeks

// No count of shoppers can be more than the busiest season has.
pub type Count = Int where 0 <= it <= max_shoppers

// One day's would-be buyers, or those of them who got a unit. A closed day's are all `actual`,
// since nobody knows what kind they were.
pub data Crowd {
  walked_in: Count = 0,
  came_back: Count = 0,
  held_out: Count = 0,
  actual: Count = 0,
}

pub fn Crowd.total(self) -> Int { @walked_in + @came_back + @held_out + @actual }

// Turns fractions of shoppers into whole ones. What's left over is carried to the next day, so that
// rounding loses less than one shopper in the whole season.
type Tally { parts_per_shopper: Size, carried: Int = 0 }
  claim 0 <= @carried < @parts_per_shopper

fn Tally.add(edit self, parts: Size) -> Int {
  total = @carried + parts
  @carried = total % @parts_per_shopper
  total / @parts_per_shopper
}

// The cut that a day's visitors would wait for, if there's one within their patience.
pub fn cut_in_sight(stairs: Staircase, day: Day, patience: WaitDays) -> Step? {
  deepest = stairs.step_on(min(day + patience, calendar.last_day))
  if deepest.day > day { deepest } else { none }
}

// The crowd that's expected on each day of the season, closed or open. Those who first visit on an
// open day wait as `newcomers` says, which is the market's way unless it's being imagined
// otherwise.
pub fn crowds(
  market: Market,
  stairs: Staircase,
  closed: [ClosedDay],
  newcomers: Waiting,
) -> List<Crowd> {
  proved require closed_days.fit(closed, stairs)
  spec rule = Headcount { market, stairs, closed, newcomers }
  claim result.size == calendar.days

  // Each kind of buyer is counted exactly, on every day.
  claim every day in 0..calendar.days {
    result[day].walked_in == rule.willing(day) - rule.holdouts(day)
      and result[day].held_out == rule.holdouts_due(day, calendar.days)
      and result[day].came_back == rule.comebacks_due(day, calendar.days)
      and result[day].actual == 0
  }

  // A week's visitors times a share is a day's shoppers, in these parts.
  parts = 7 * demand.whole_share
  var willing = Tally { parts_per_shopper: parts }
  var holding_out = Tally { parts_per_shopper: 100 }
  var coming_back = Tally { parts_per_shopper: 100 * parts }

  var crowds = List.filled(calendar.days, Crowd {})
  for day in 0..calendar.days {
    invariant willing.carried == rule.willing_parts_before(day) % parts
    invariant holding_out.carried == rule.holdout_parts_before(day) % 100
    invariant coming_back.carried == rule.comeback_parts_before(day) % (100 * parts)
    invariant every done in 0..day {
      crowds[done].walked_in == rule.willing(done) - rule.holdouts(done)
    }

    invariant every due in 0..calendar.days { crowds[due].held_out == rule.holdouts_due(due, day) }
    invariant every due in 0..calendar.days {
      crowds[due].came_back == rule.comebacks_due(due, day)
    }

    invariant every crowd in crowds { crowd.held_out <= rule.willing_parts_before(day) / parts }
    invariant every crowd in crowds {
      crowd.came_back <= rule.comeback_parts_before(day) / (100 * parts)
    }

    proof headcount.one_more_day(rule, day)
    visitors = market.traffic[day / 7]
    share = market.curve.share_at(stairs.step_on(day).price)
    crowds[day].walked_in = willing.add(visitors * share)

    prove crowds[day].walked_in == rule.willing(day)
    is_closed = day < closed.size
    waiting = if is_closed { market.waiting } else { newcomers }
    cut = if is_closed { closed[day].awaited } else { cut_in_sight(stairs, day, waiting.days) }
    prove (cut else stairs.step_on(day)) == rule.awaited(day) and waiting == rule.waiting(day)
    prove (cut is none) == (rule.awaited(day).day <= day)
    prove if cut is none { rule.holdouts(day) == 0 and rule.comebacks(day) == 0 }
    awaited = cut else continue

    holdouts = holding_out.add(crowds[day].walked_in * waiting.hold_out)
    prove holdouts == rule.holdouts(day)
    crowds[day].walked_in -= holdouts
    crowds[awaited.day].held_out += holdouts

    proof demand.cheaper_sells_no_less(market.curve, awaited.price, stairs.step_on(day).price)
    priced_out = visitors * (market.curve.share_at(awaited.price) - share)
    prove priced_out * waiting.come_back == rule.comeback_parts(day)
    comebacks = coming_back.add(priced_out * waiting.come_back)

    // Only a closed day's visitors can find a higher price than the one that they waited for.
    is_let_down = is_closed and stairs.step_on(awaited.day).price > awaited.price
    prove comebacks == rule.comebacks(day)
    prove rule.is_price_met(day) == not is_let_down
    if not is_let_down { crowds[awaited.day].came_back += comebacks }
  }

  crowds
}

// By the end of any day, no more shoppers are expected to have wanted a unit than have visited.
pub proof fn buyers_never_outnumber_visitors(
  market: Market,
  stairs: Staircase,
  closed: [ClosedDay],
  newcomers: Waiting,
  last: Day,
) {
  require closed_days.fit(closed, stairs)

  spec found = crowds(market, stairs, closed, newcomers)
  claim 7 * found[..last + 1].sum(crowd => crowd.total())
    <= range_list(0, last + 1).sum(day => market.traffic[day / 7])
  claim found.sum(crowd => crowd.total()) <= market.traffic.sum()

  spec rule = Headcount { market, stairs, closed, newcomers }

  // The crowds are the headcount's buyers, who fit in the visitors by that day and by New Year.
  crowds_add_up(market, stairs, closed, newcomers, last + 1)
  headcount.buyers_fit_visitors(rule, last + 1)
  sum_same(
    range_list(0, last + 1),
    day => market.traffic[day / 7],
    day => rule.weekly_visitors(day),
  )
  crowds_add_up(market, stairs, closed, newcomers, calendar.days)
  headcount.buyers_fit_visitors(rule, calendar.days)
  headcount.visitors_in_weeks(rule, calendar.weeks)
}

// Nobody who waited turns up on a day that has no cut, unless a closed day remembers one then.
pub proof fn returns_need_a_cut(
  market: Market,
  stairs: Staircase,
  closed: [ClosedDay],
  newcomers: Waiting,
  day: Day,
) {
  require closed_days.fit(closed, stairs)
  require not stairs.steps[1..].any(cut => cut.day == day)
  require not closed.any(past => past.awaited?.day == day)

  spec crowd = crowds(market, stairs, closed, newcomers)[day]
  claim crowd.held_out == 0 and crowd.came_back == 0

  headcount.returns_are_on_cut_days(
    Headcount { market, stairs, closed, newcomers },
    day,
    calendar.days,
  )
}

// The bill for waiting relies on this, since it takes a kind of waiting away by setting it to 0%.
// That leaves just those who began to wait on closed days.
pub proof fn zero_percent_is_nobody(
  market: Market,
  stairs: Staircase,
  closed: [ClosedDay],
  newcomers: Waiting,
  day: Day,
) {
  require closed_days.fit(closed, stairs)

  spec rule = Headcount { market, stairs, closed, newcomers }
  spec crowd = crowds(market, stairs, closed, newcomers)[day]
  claim if newcomers.hold_out == 0 { crowd.held_out == rule.holdouts_due(day, closed.size) }
  claim if newcomers.come_back == 0 { crowd.came_back == rule.comebacks_due(day, closed.size) }

  headcount.nobody_is_due_at_zero(rule, day, calendar.days)
}

// This carries what's proved of the headcount's running totals over to the crowds.
pub proof fn crowds_add_up(
  market: Market,
  stairs: Staircase,
  closed: [ClosedDay],
  newcomers: Waiting,
  days: Int,
) {
  require closed_days.fit(closed, stairs), 0 <= days <= calendar.days
  claim crowds(market, stairs, closed, newcomers)[..days].sum(crowd => crowd.total())
    == Headcount { market, stairs, closed, newcomers }.buyers_before(days)

  if days > 0 { crowds_add_up(market, stairs, closed, newcomers, days - 1) }
}
