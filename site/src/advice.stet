// Finds the one change to the staircase that raises the margin most, by trying them all.
must not panic

import ./calendar
import ./forecasting { Margin, forecast_of, margin_of }
import ./ladder
import ./money { Price, Usd }
import ./season { Season }
import ./staircase { Change, Staircase, Step, is_one_step_from }

// `stairs` is the staircase once the change has been made.
pub data Suggestion { change: Change, stairs: Staircase, gain: Usd }

pub fn margin_with(season: Season, stairs: Staircase) -> Margin {
  proved require season.allows(stairs)
  claim result
    == forecast_of(Season {
      shipment: season.shipment,
      market: season.market,
      stairs,
      closed: season.closed,
    }).margin

  // allow(slow-guard): there are at most 56 closed days.
  margin_of(Season { ..season, stairs })
}

pub fn suggest(season: Season) -> Suggestion? {
  claim terminates

  // It changes one step, keeps the planner's rules and the past, and raises the margin by just what
  // it says.
  claim if result is some(best) {
    season.stairs.after(best.change) == best.stairs
      and is_one_step_from(season.stairs.steps, best.stairs.steps)
      and staircase.keeps_rules(best.stairs.steps, season.stairs.rules)
      and season.allows(best.stairs)
      and margin_with(season, best.stairs) == margin_of(season) + best.gain
      and best.gain > 0
  }

  // It's at a price that's tried.
  claim if result is some(best) { is_rival(season, best.stairs) }

  // No staircase that's one step away does better, and if there's no suggestion, none helps at all.
  claim every other: Staircase {
    if is_rival(season, other) {
      margin_with(season, other) <= margin_of(season) + (result?.gain else 0)
    }
  }

  margin = margin_of(season)
  var best: Suggestion? = none
  candidates = changes(season.stairs)
  for at, change in candidates {
    invariant every tried in candidates[..at] {
      if season.after(tried) is some(other) {
        margin_with(season, other) <= margin + (best?.gain else 0)
      }
    }

    stairs = season.after(change) else continue
    prove is_in_the_running(season.stairs, change) and is_rival(season, stairs)
    gain = margin_with(season, stairs) - margin
    if gain > (best?.gain else 0) { best = Suggestion { change, stairs, gain } }
  }

  prove every other: Staircase {
    if is_rival(season, other) { margin_with(season, other) <= margin + (best?.gain else 0) }
  } by {
    change = staircase.change_between(season.stairs, other)
    prove is_in_the_running(season.stairs, change)
    prove season.stairs.after(change) == other and season.after(change) == other
    prove candidates.has(change)
  }

  best
}

// The staircases that a suggestion has to match or beat. This mustn't rely on Change or `after`, or
// it would leave out whatever they do.
spec fn is_rival(season: Season, other: Staircase) -> Bool {
  mine = season.stairs
  other.rules == mine.rules
    and season.allows(other)
    and is_one_step_from(mine.steps, other.steps)
    and every step in other.steps { ladder.prices_for(mine).has(step.price) }
}

// Any step may be removed, and one may be moved or added to any day at any price on the ladder.
spec fn is_in_the_running(stairs: Staircase, change: Change) -> Bool {
  match change {
    :remove(_) => true
    :move(_, step) | :add(_, step) => ladder.prices_for(stairs).has(step.price)
  }
}

// A tie goes to the earlier change, so the list begins with those that keep the staircase simple,
// and ends with those that take a cut past another.
fn changes(stairs: Staircase) -> List<Change> {
  claim every change: Change {
    if is_in_the_running(stairs, change) and stairs.after(change) is not none { result.has(change) }
  }

  claim every change in result { is_in_the_running(stairs, change) }

  places = every_place(ladder.prices_for(stairs))
  count = stairs.steps.size
  changes = removals(count) + moves(count, places) + additions(count, places)
  prove every change: Change {
    if is_in_the_running(stairs, change) and stairs.after(change) is not none {
      changes.has(change)
    }
  } by {
    match change {
      :remove(index) => { prove removals(count).has(:remove(index)) }
      :move(index, step) => {
        prove places.has(step)
        prove moves(count, places).has(:move(index, step))
      }
      :add(index, step) => {
        prove places.has(step)
        prove 1 <= index <= count
        prove additions(count, places).has(:add(index, step))
      }
    }
  }

  changes.filter(change => not passes_a_step(stairs, change))
    + changes.filter(change => passes_a_step(stairs, change))
}

fn passes_a_step(stairs: Staircase, change: Change) -> Bool {
  :move(index, to) = change else return false
  to.day > stairs.end_of(index)
    or (stairs.steps.get(index - 1) is some(earlier) and to.day < earlier.day)
}

fn removals(count: Size) -> List<Change> {
  claim every index in 0..count { result.has(:remove(index)) }
  claim every change in result { change is :remove(_) }

  var changes = List<Change>()
  for index in 0..count { changes.push(:remove(index)) }
  changes
}

fn moves(count: Size, places: [Step]) -> List<Change> {
  claim every index in 0..count {
    every step in places { result.has(:move(index, step)) }
  }

  claim every change in result { change is :move(_, step) and places.has(step) }

  var changes = List<Change>()
  for index in 0..count { changes.append(places.map(step => Change.move(index, step))) }
  changes
}

// Nothing can go in ahead of the opening price.
fn additions(count: Size, places: [Step]) -> List<Change> {
  claim every index in 1..=count {
    every step in places { result.has(:add(index, step)) }
  }

  claim every change in result { change is :add(_, step) and places.has(step) }

  var changes = List<Change>()
  for index in 1..count + 1 { changes.append(places.map(step => Change.add(index, step))) }
  changes
}

fn every_place(prices: [Price]) -> List<Step> {
  claim every step: Step {
    if prices.has(step.price) { result.has(step) }
  }

  claim every step in result { prices.has(step.price) }

  var places = List<Step>()
  for day in 0..calendar.days {
    invariant every step: Step {
      if step.day < day and prices.has(step.price) { places.has(step) }
    }

    places.append(prices.map(price => Step { day, price }))
  }

  places
}
