// A dot on a chart, which is moved by dragging or by the arrow keys.
import ./grips { Grip, Notches }
import ./planner

pub view Handle(grip: Grip, label: Str, value: Int, most: Int, reading: Str, ...div) {
  <div
    class="handle"
    class.held={planner.held == grip}
    role="slider"
    tabindex="0"
    aria-label={label}
    aria-valuenow={value}
    aria-valuemax={most}
    aria-valuetext={reading}
    on.pointerdown={grab(grip, event)}
    on.keydown={
      by = arrow(event) else return
      event.prevent_default()
      planner.nudge(grip, by)
    }
    ...
  ></div>
}

// The press goes on to the plot round it, which follows the pointer from there.
pub fn grab(grip: Grip, event: PointerEvent) {
  if is_main_press(event) { planner.grab(:grip(grip), event.id) }
}

// On a Mac, a press with Control opens a menu, and its release never comes.
pub fn is_main_press(event: PointerEvent) -> Bool { event.button == 0 and not event.ctrl }

fn arrow(event: KeyEvent) -> Notches? {
  if event.alt or event.ctrl or event.meta { return none }
  count = if event.shift { 5 } else { 1 }
  match event.key {
    "ArrowLeft" => Notches { right: -count }
    "ArrowRight" => Notches { right: count }
    "ArrowDown" => Notches { up: -count }
    "ArrowUp" => Notches { up: count }
    else => none
  }
}
