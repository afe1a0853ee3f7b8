// Lemmas about what a season's closed days lock.
part of season

// A move that keeps a step between its neighbors is allowed just if there's such room for it.
pub proof fn moves_where_there_is_room(season: Season, index: Size, to: Step) {
  require index < season.stairs.steps.size
  claim if season.stairs.has_room_on(index, to.day) and season.stairs.has_room_at(index, to.price) {
    (season.after(:move(index, to)) is not none)
      == (season.has_room_on(index, to.day) and season.has_room_at(index, to.price))
  }

  if season.stairs.has_room_on(index, to.day) and season.stairs.has_room_at(index, to.price) {
    staircase.moves_in_place(season.stairs, index, to)
  }
}

// A staircase never repeats a price, so its prices up to a day say where its steps are.
proof fn prices_fix_the_steps(mine: Staircase, other: Staircase, today: Int) {
  require 0 <= today <= calendar.days

  spec is_priced_alike = every day in 0..today {
    other.step_on(day).price == mine.step_on(day).price
  }

  claim if is_priced_alike {
    every step in mine.steps { step.day >= today or other.steps.has(step) }
  }

  if is_priced_alike {
    prove every i in 0..mine.steps.size {
      mine.steps[i].day >= today or other.steps.has(mine.steps[i])
    } by {
      step = mine.steps[i]
      if step.day < today {
        // The other has this step's price on its day. Had that begun sooner, so would this step.
        found = other.step_on(step.day)
        prove other.step_on(found.day) == found
      }
    }
  }
}

spec fn is_kept_before(steps: [Step], rules: Rules, today: Int) -> Bool {
  every i in 0..steps.size {
    steps[i].day >= today
      or (steps[i].price >= rules.floor
        and (i == 0 or steps[i].day - steps[i - 1].day >= rules.min_days))
  }
}

proof fn rules_that_are_kept_move_nothing(stairs: Staircase, rules: Rules, today: Int) {
  spec fitted = stairs.under(rules)
  claim if is_kept_before(stairs.steps, rules, today) { have_same_past(stairs, fitted, today) }

  if is_kept_before(stairs.steps, rules, today) {
    // A step is only lifted or put off if it must be, so each of these stays, from the first on.
    prove every i in 0..stairs.steps.size {
      if stairs.steps[i].day < today {
        i < fitted.steps.size and fitted.steps[i] == stairs.steps[i]
      }
    }
  }
}
