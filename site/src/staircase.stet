// A season's prices, and the store's rules for cutting them.
must not panic

import json { Json }
import ./calendar { Day }
import ./money { Price }

// The opening price and seven cuts are as many as the chart can label.
pub const max_steps = 8

pub type MinDays = Int where 1 <= it <= 28
pub data Rules { floor: Price, min_days: MinDays }

// A price, and the day on which it starts. It lasts until the next step.
pub data Step { day: Day, price: Price }

// Other files can't write these fields, so there's no staircase anywhere that breaks its rules.
pub type Staircase { pub readonly steps: List<Step>, pub readonly rules: Rules }
  claim keeps_rules(@steps, @rules)

pub Staircase is Json

// The season opens with a price. No price is under the floor, and each later one is a cut that
// leaves the price before it, even the opening one, in place for the minimum number of days.
pub fn keeps_rules(steps: [Step], rules: Rules) -> Bool {
  claim result
    == (1 <= steps.size <= max_steps
      and steps[0].day == 0
      and (every step in steps { step.price >= rules.floor })
      and (every i in 1..steps.size { steps[i].price < steps[i - 1].price })
      and (every i in 1..steps.size { steps[i].day - steps[i - 1].day >= rules.min_days }))

  if steps.is_empty() or steps.size > max_steps or steps[0].day != 0 { return false }
  for i in 1..steps.size {
    if not may_follow(steps[i - 1], steps[i], rules) { return false }
  }

  steps.all(step => step.price >= rules.floor)
}

fn may_follow(earlier: Step, later: Step, rules: Rules) -> Bool {
  later.price < earlier.price and later.day - earlier.day >= rules.min_days
}

pub fn Staircase.of(take steps: List<Step>, rules: Rules) -> Staircase? {
  claim (result is not none) == keeps_rules(steps, rules)
  claim if result is some(stairs) { stairs.steps == steps and stairs.rules == rules }

  if not keeps_rules(steps, rules) { return none }
  Staircase { steps, rules }
}

// The index of the step that's in force on a day.
pub fn Staircase.index_on(self, day: Day) -> Size {
  claim result < @steps.size and @steps[result].day <= day
  claim every later in result + 1..@steps.size { @steps[later].day > day }

  @steps.find_last_where(step => step.day <= day) else panic("the first step is on the first day")
}

pub fn Staircase.step_on(self, day: Day) -> Step {
  // It's the latest step to have begun, and so the cheapest of them.
  claim @steps.has(result) and result.day <= day
  claim every step in @steps {
    if step.day <= day { step.day <= result.day and step.price >= result.price }
  }

  @steps[@index_on(day)]
}

// The day after a step's last.
pub fn Staircase.end_of(self, index: Size) -> Int {
  claim result == if index + 1 < @steps.size { @steps[index + 1].day } else { calendar.days }

  @steps.get(index + 1)?.day else calendar.days
}

// A change to a single step. A moved step goes wherever its new day puts it, which may be past
// others. An added step goes in before the one that now has its index.
pub type Change = move(index: Size, to: Step) | add(index: Size, step: Step) | remove(index: Size)

// Returns none if the change names a step that isn't there, or would break a rule.
pub fn Staircase.after(self, change: Change) -> Staircase? {
  claim if result is some(changed) {
    changed.rules == @rules and changed.steps == steps_after(@steps, change)
  }

  claim (result is not none) == keeps_rules(steps_after(@steps, change), @rules)
  claim if result is some(changed) { is_one_step_from(@steps, changed.steps) } by {
    changes_one_step(@steps, change)
  }

  var steps = copy @steps
  match change {
    :move(index, to) if index < steps.size => {
      _ = steps.remove(index)
      steps.insert(steps.find_where(step => step.day > to.day) else steps.size, to)
    }
    :add(index, step) if index <= steps.size => steps.insert(index, step)
    :remove(index) if index < steps.size => _ = steps.remove(index)
    else => return none
  }

  Staircase.of(steps, @rules)
}

spec fn steps_after(steps: [Step], change: Change) -> [Step] {
  match change {
    :move(index, to) if index < steps.size => {
      others = without(steps, index)
      place = place_for(others, to.day)
      others[..place] + [to] + others[place..]
    }
    :add(index, step) if index <= steps.size => steps[..index] + [step] + steps[index..]
    :remove(index) if index < steps.size => without(steps, index)
    else => []
  }
}

spec fn place_for(steps: [Step], day: Day) -> Int {
  steps.find_where(step => step.day > day) else steps.size
}

// One step has been removed, added or moved to anywhere, and all the rest are as they were.
pub spec fn is_one_step_from(mine: [Step], other: [Step]) -> Bool {
  (any i in 0..mine.size { without(mine, i) == other })
    or (any j in 0..other.size { mine == without(other, j) })
    or (any i in 0..mine.size {
      any j in 0..other.size { without(mine, i) == without(other, j) }
    })
}

spec fn without(steps: [Step], index: Int) -> [Step] { steps[..index] + steps[index + 1..] }

// No Change touches more than one step.
proof fn changes_one_step(steps: [Step], change: Change) {
  spec changed = steps_after(steps, change)
  claim changed.is_empty() or is_one_step_from(steps, changed)

  match change {
    :move(index, to) if index < steps.size => {
      prove without(steps, index) == without(changed, place_for(without(steps, index), to.day))
    }
    :add(index, _) if index <= steps.size => { prove steps == without(changed, index) }
    else => {}
  }
}

// Every staircase that's one step away is the result of some Change, which this finds.
pub spec fn change_between(before: Staircase, after: Staircase) -> Change {
  require is_one_step_from(before.steps, after.steps)
  claim steps_after(before.steps, result) == after.steps
  claim if result is :move(_, step) | :add(_, step) { after.steps.has(step) }

  (mine, other) = (before.steps, after.steps)
  (in_mine, in_other) = (range_list(0, mine.size), range_list(0, other.size))
  if in_mine.first_where(i => without(mine, i) == other) is some(i) { return :remove(i) }
  if in_other.first_where(j => mine == without(other, j)) is some(j) { return :add(j, other[j]) }

  // A step has been moved, so both of these are found.
  from = in_mine.first_where(i => in_other.any(j => without(mine, i) == without(other, j))) else 0
  to = in_other.first_where(j => without(mine, from) == without(other, j)) else 0
  prove without(mine, from) == without(other, to)
  prove place_for(without(other, to), other[to].day) == to
  :move(from, other[to])
}

// The days and the prices that keep a step within the rules, and between its neighbors.
pub spec fn Staircase.has_room_on(self, index: Size, day: Day) -> Bool {
  require index < @steps.size

  (if index == 0 { day == 0 } else { day >= @steps[index - 1].day + @rules.min_days })
    and (index + 1 == @steps.size or day <= @steps[index + 1].day - @rules.min_days)
}

pub spec fn Staircase.has_room_at(self, index: Size, price: Price) -> Bool {
  require index < @steps.size

  price >= @rules.floor
    and (index == 0 or price < @steps[index - 1].price)
    and (index + 1 == @steps.size or price > @steps[index + 1].price)
}

// Any such day goes with any such price, and the step keeps its place.
pub proof fn moves_in_place(stairs: Staircase, index: Size, to: Step) {
  require index < stairs.steps.size
  require stairs.has_room_on(index, to.day), stairs.has_room_at(index, to.price)
  claim stairs.after(:move(index, to)) is some(moved)
    and moved.steps == stairs.steps.with_item_at(index, to)

  prove steps_after(stairs.steps, :move(index, to)) == stairs.steps.with_item_at(index, to)
}

// A step can't pass another while it keeps its day or its price.
pub proof fn passing_takes_both(stairs: Staircase, index: Size, to: Step) {
  require index < stairs.steps.size
  require to.day == stairs.steps[index].day or to.price == stairs.steps[index].price
  claim (stairs.after(:move(index, to)) is not none)
    == (stairs.has_room_on(index, to.day) and stairs.has_room_at(index, to.price))

  if stairs.has_room_on(index, to.day) and stairs.has_room_at(index, to.price) {
    moves_in_place(stairs, index, to)
  } else if stairs.after(:move(index, to)) is some(moved) {
    place = place_for(without(stairs.steps, index), to.day)

    // Had it passed a step, either way, it would be out of order with that one by day or by price.
    prove if place < index { moved.steps[place + 1] == stairs.steps[place] }
    prove if place > index { moved.steps[place - 1] == stairs.steps[place] }
    prove place == index
  }
}

// Fits the staircase to new rules. Prices are lifted to the floor and cuts are put off until
// they're far enough apart. A cut is dropped if it then cuts nothing or comes after New Year.
pub fn Staircase.under(self, rules: Rules) -> Staircase {
  spec kept = result.steps
  spec last = kept[kept.size - 1]
  claim result.rules == rules

  // The steps that are kept are the first ones, and none is lifted or put off more than it must be.
  claim kept.size <= @steps.size
  claim every i in 0..kept.size { kept[i].price == max(@steps[i].price, rules.floor) }
  claim every i in 1..kept.size {
    kept[i].day == max(@steps[i].day, kept[i - 1].day + rules.min_days)
  }

  // A cut is only dropped if no other could follow the last that's kept.
  claim if kept.size < @steps.size {
    last.price == rules.floor or last.day + rules.min_days > calendar.last_day
  }

  // A new rule never spoils a plan that keeps it already, or makes any day cheaper than planned.
  claim if keeps_rules(@steps, rules) { kept == @steps }
  claim every day: Day { result.step_on(day).price >= @step_on(day).price }

  opening = Step { day: 0, price: max(@steps[0].price, rules.floor) }
  var fitted = Staircase { steps: [opening], rules }
  for step in @steps[1..] {
    count = fitted.steps.size
    day = Day.of(max(step.day, fitted.steps[count - 1].day + rules.min_days)) else break
    price = max(step.price, rules.floor)
    fitted = fitted.after(:add(count, Step { day, price })) else continue
  }

  fitted
}
