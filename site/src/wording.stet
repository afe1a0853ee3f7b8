// Puts changes to the staircase, and refusals of them, into words.
must not panic

import ./calendar
import ./entry { Refusal }
import ./money { Usd, dollars }
import ./season { Season, Units }
import ./shifting { Obstacle }
import ./staircase { Change, Rules, Staircase, Step }

pub fn step_name(index: Size) -> Text {
  if index == 0 { "Opening price" } else { "Cut {index}" }
}

// `stairs` is the staircase before the change.
pub fn instruction(stairs: Staircase, change: Change) -> Text {
  require if change is :move(index, _) | :remove(index) { index < stairs.steps.size }

  match change {
    :add(_, step) => "Add a cut to {dollars(step.price)} on {calendar.label(step.day)}."
    :remove(index) => "Drop the {calendar.label(stairs.steps[index].day)} cut."
    :move(0, to) => "Open at {dollars(to.price)} instead of {dollars(stairs.steps[0].price)}."
    :move(index, to) => move_instruction(stairs.steps[index], to)
  }
}

fn move_instruction(from: Step, to: Step) -> Text {
  cut = "the {calendar.label(from.day)} cut"
  price = "{dollars(to.price)} instead of {dollars(from.price)}"
  if to.day == from.day { return "Make {cut} {price}." }

  day = calendar.label(to.day)
  moved = if to.day > from.day {
    "Put off {cut} until {day}"
  } else {
    "Bring {cut} forward to {day}"
  }

  if to.price == from.price { "{moved}." } else { "{moved}, and make it {price}." }
}

// Why a step can't have this price.
pub fn price_refusal(stairs: Staircase, index: Size, price: Usd) -> Text {
  require index < stairs.steps.size

  if price < stairs.rules.floor {
    return "That's under the floor of {dollars(stairs.rules.floor)}."
  }

  if stairs.steps.get(index + 1) is some(next) and price <= next.price {
    return "It has to be more than the {dollars(next.price)} that comes after it."
  }

  if index == 0 {
    return "The demand curve only goes up to {dollars(money.highest_price)}."
  }

  "It has to be less than the {dollars(stairs.steps[index - 1].price)} that comes before it."
}

// Why the season can't take these rules, which would change a closed day's price.
pub fn rules_refusal(season: Season, rules: Rules) -> Text {
  if rules.floor > season.highest_floor() {
    return "That would change a closed day's price. The floor can be at most {dollars(season.highest_floor())}."
  }

  locked = season.stairs.steps.filter(step => season.is_locked(step))
  var gap = calendar.days
  for i in 1..locked.size { gap = min(gap, locked[i].day - locked[i - 1].day) }
  "That would change a closed day's price. The gap between cuts can be at most {gap.with_noun("day", "days")}."
}

// Why the planned cuts can't all move by a day.
pub fn shift_refusal(season: Season, obstacle: Obstacle) -> Text {
  gap = season.stairs.rules.min_days.with_noun("day", "days")
  match obstacle {
    :no_cut if season.stairs.steps.size == 1 => "There's no cut to move."
    :no_cut => "There's no cut to move, since every cut is locked."
    :new_year(index) => "{step_name(index)} would fall after {calendar.label(calendar.last_day)}."
    :closed_day(index) => "{step_name(index)} would fall on a closed day."
    :min_days(1) => "Cut 1 has to be at least {gap} after opening day."
    :min_days(index) => "{step_name(index)} has to be at least {gap} after the last locked cut."
  }
}

pub fn entry_refusal(refusal: Refusal, shipment: Units) -> Text {
  reason = match refusal.fault {
    :past_new_year => "is past the season's {calendar.days} days"
    :not_a_number => "has to be a whole number in plain digits, such as 0 or 12"
    :over_shipment => "takes the total over the shipment of {shipment.with_commas()}"
  }

  "Line {refusal.line} {reason}. Nothing was changed."
}
