// Puts a change to the staircase into words.
import ./calendar
import ./money { dollars }
import ./staircase { Change, Staircase, Step }

pub fn step_name(index: Size) -> Text {
  if index == 0 { "Opening price" } else { "Cut {index}" }
}

// `stairs` is the staircase before the change.
pub fn instruction(stairs: Staircase, change: Change) -> Text {
  match change {
    :add(_, step) => "Add a cut to {dollars(step.price)} on {calendar.label(step.day)}."
    :remove(index) => "Drop the {calendar.label(stairs.steps[index].day)} cut."
    :move(0, to) => "Open at {dollars(to.price)} instead of {dollars(stairs.steps[0].price)}."
    :move(index, to) => move_instruction(stairs.steps[index], to)
  }
}

fn move_instruction(from: Step, to: Step) -> Text {
  cut = "the {calendar.label(from.day)} cut"
  price = "{dollars(to.price)} instead of {dollars(from.price)}"
  if to.day == from.day { return "Make {cut} {price}." }

  day = calendar.label(to.day)
  moved = if to.day > from.day {
    "Put off {cut} until {day}"
  } else {
    "Bring {cut} forward to {day}"
  }

  if to.price == from.price { "{moved}." } else { "{moved}, and make it {price}." }
}
