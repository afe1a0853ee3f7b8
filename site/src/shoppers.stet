// Who comes to the shelf each day wanting to buy, whether or not there's any stock.
must not panic

import ./calendar { Day }
import ./closed_days { ClosedDay }
import ./demand { Curve, Percent }
import ./headcount { Headcount }
import ./staircase { Staircase, Step }

pub const max_traffic = 3000
pub const max_shoppers = calendar.weeks * max_traffic
pub const max_wait = 28

pub type Visitors = Int where 0 <= it <= max_traffic
pub type WaitDays = Int where 0 <= it <= max_wait

// A shopper who waits looks `days` ahead, and comes back on the day of the deepest cut in that
// time. If no cut is due, nobody waits.
pub data Waiting {
  // Of those who can't pay today's price and could pay that one, how many come back.
  come_back: Percent,
  // Of those who could pay today's price, how many hold out for that one.
  hold_out: Percent,
  days: WaitDays,
}

// A week's visitors are spread evenly over its days.
pub data Market { traffic: List<Visitors>, curve: Curve, waiting: Waiting }
  where traffic.size == calendar.weeks

// All that decides who comes to the shelf. Those who first visit on an open day wait as `newcomers`
// says, which is the market's way unless it's being imagined otherwise.
pub type Outlook {
  pub readonly market: read Market,
  pub readonly stairs: read Staircase,
  pub readonly closed: [ClosedDay],
  pub readonly newcomers: Waiting,
}
  claim closed_days.fit(@closed, @stairs)

pub fn Outlook.new(
  market: Market,
  stairs: Staircase,
  closed: [ClosedDay],
  newcomers: Waiting,
) -> Outlook {
  proved require closed_days.fit(closed, stairs)

  Outlook { market, stairs, closed, newcomers }
}

// No count of shoppers can be more than the busiest season has.
pub type Count = Int where 0 <= it <= max_shoppers

// One day's would-be buyers, or those of them who got a unit. A closed day's are all `actual`,
// since nobody knows what kind they were.
pub data Crowd {
  walked_in: Count = 0,
  came_back: Count = 0,
  held_out: Count = 0,
  actual: Count = 0,
}

// A crowd has four kinds of buyer, and each is a Count.
pub const max_crowd = 4 * max_shoppers

pub fn Crowd.total(self) -> Int { @walked_in + @came_back + @held_out + @actual }
pub fn Crowd.waited(self) -> Int { @came_back + @held_out }

// Turns fractions of shoppers into whole ones. What's left over is carried to the next day, so that
// rounding loses less than one shopper in the whole season.
type Tally { parts_per_shopper: Size, carried: Int = 0 }
  claim 0 <= @carried < @parts_per_shopper

fn Tally.add(edit self, parts: Size) -> Int {
  total = @carried + parts
  @carried = total % @parts_per_shopper
  total / @parts_per_shopper
}

// The cut that a day's visitors would wait for, if there's one within their patience.
pub fn cut_in_sight(stairs: Staircase, day: Day, patience: WaitDays) -> Step? {
  deepest = stairs.step_on(min(day + patience, calendar.last_day))
  if deepest.day > day { deepest } else { none }
}

// The crowd that's expected on each day of the season, closed or open.
pub fn Outlook.crowds(self) -> List<Crowd> {
  // This is `headcount()` written out, or the prover can't tell that a call of this returns.
  spec heads = Headcount {
    market: @market,
    stairs: @stairs,
    closed: @closed,
    newcomers: @newcomers,
  }

  claim result.size == calendar.days

  // Each kind of buyer is counted exactly, on every day.
  claim every day in 0..calendar.days {
    result[day].walked_in == heads.willing(day) - heads.holdouts(day)
      and result[day].held_out == heads.holdouts_due(day, calendar.days)
      and result[day].came_back == heads.comebacks_due(day, calendar.days)
      and result[day].actual == 0
  }

  // A week's visitors times a share is a day's shoppers, in these parts.
  parts = 7 * demand.whole_share
  var willing = Tally { parts_per_shopper: parts }
  var holding_out = Tally { parts_per_shopper: 100 }
  var coming_back = Tally { parts_per_shopper: 100 * parts }

  var crowds = List.filled(calendar.days, Crowd {})
  for day in 0..calendar.days {
    invariant willing.carried == heads.willing_parts_before(day) % parts
    invariant holding_out.carried == heads.holdout_parts_before(day) % 100
    invariant coming_back.carried == heads.comeback_parts_before(day) % (100 * parts)
    invariant every done in 0..day {
      crowds[done].walked_in == heads.willing(done) - heads.holdouts(done)
    }

    invariant every due in 0..calendar.days { crowds[due].held_out == heads.holdouts_due(due, day) }
    invariant every due in 0..calendar.days {
      crowds[due].came_back == heads.comebacks_due(due, day)
    }

    invariant every crowd in crowds { crowd.held_out <= heads.willing_parts_before(day) / parts }
    invariant every crowd in crowds {
      crowd.came_back <= heads.comeback_parts_before(day) / (100 * parts)
    }

    proof headcount.one_more_day(heads, day)
    visitors = @market.traffic[day / 7]
    share = @market.curve.share_at(@stairs.step_on(day).price)
    crowds[day].walked_in = willing.add(visitors * share)

    prove crowds[day].walked_in == heads.willing(day)
    is_closed = day < @closed.size
    waiting = if is_closed { @market.waiting } else { @newcomers }
    cut = if is_closed { @closed[day].awaited } else { cut_in_sight(@stairs, day, waiting.days) }
    prove (cut else @stairs.step_on(day)) == heads.awaited(day) and waiting == heads.waiting(day)
    prove (cut is none) == (heads.awaited(day).day <= day)
    prove if cut is none { heads.holdouts(day) == 0 and heads.comebacks(day) == 0 }
    awaited = cut else continue

    holdouts = holding_out.add(crowds[day].walked_in * waiting.hold_out)
    prove holdouts == heads.holdouts(day)
    crowds[day].walked_in -= holdouts
    crowds[awaited.day].held_out += holdouts

    proof demand.cheaper_sells_no_less(@market.curve, awaited.price, @stairs.step_on(day).price)
    priced_out = visitors * (@market.curve.share_at(awaited.price) - share)
    prove priced_out * waiting.come_back == heads.comeback_parts(day)
    comebacks = coming_back.add(priced_out * waiting.come_back)

    // Only a closed day's visitors can find a higher price than the one that they waited for.
    is_let_down = is_closed and @stairs.step_on(awaited.day).price > awaited.price
    prove comebacks == heads.comebacks(day)
    prove heads.is_price_met(day) == not is_let_down
    if not is_let_down { crowds[awaited.day].came_back += comebacks }
  }

  crowds
}

pub spec fn Outlook.headcount(self) -> Headcount {
  Headcount { market: @market, stairs: @stairs, closed: @closed, newcomers: @newcomers }
}

// By the end of any day, no more shoppers are expected to have wanted a unit than have visited.
pub proof fn buyers_never_outnumber_visitors(outlook: Outlook, last: Day) {
  spec traffic = outlook.market.traffic
  claim 7 * outlook.crowds()[..last + 1].sum(crowd => crowd.total())
    <= range_list(0, last + 1).sum(day => traffic[day / 7])

  // The crowds are the headcount's buyers, who fit in the visitors by that day.
  spec heads = outlook.headcount()
  crowds_add_up(outlook, last + 1)
  headcount.buyers_fit_visitors(heads, last + 1)
}

// Nor are they over the whole season.
pub proof fn buyers_fit_the_traffic(outlook: Outlook) {
  claim outlook.crowds().sum(crowd => crowd.total()) <= outlook.market.traffic.sum()

  crowds_add_up(outlook, calendar.days)
  headcount.buyers_fit_visitors(outlook.headcount(), calendar.days)
  headcount.visitors_in_weeks(outlook.headcount(), calendar.weeks)
}

// Nobody who waited turns up on a day that has no cut, unless a closed day remembers one then.
pub proof fn returns_need_a_cut(outlook: Outlook, day: Day) {
  require not outlook.stairs.steps[1..].any(cut => cut.day == day)
  require not outlook.closed.any(past => past.awaited?.day == day)

  spec crowd = outlook.crowds()[day]
  claim crowd.held_out == 0 and crowd.came_back == 0

  headcount.returns_are_on_cut_days(outlook.headcount(), day, calendar.days)
}

// The bill for waiting relies on this, since it takes a kind of waiting away by setting it to 0%.
// That leaves just those who began to wait on closed days.
pub proof fn zero_percent_is_nobody(outlook: Outlook, day: Day) {
  spec heads = outlook.headcount()
  spec crowd = outlook.crowds()[day]
  spec today = outlook.closed.size
  claim if outlook.newcomers.hold_out == 0 { crowd.held_out == heads.holdouts_due(day, today) }
  claim if outlook.newcomers.come_back == 0 { crowd.came_back == heads.comebacks_due(day, today) }

  headcount.nobody_is_due_at_zero(heads, day, calendar.days)
}

// This carries what's proved of the headcount's running totals over to the crowds.
pub proof fn crowds_add_up(outlook: Outlook, days: Int) {
  require 0 <= days <= calendar.days
  claim outlook.crowds()[..days].sum(crowd => crowd.total())
    == outlook.headcount().buyers_before(days)

  if days > 0 { crowds_add_up(outlook, days - 1) }
}
