// A dot on a chart, which is moved by dragging or by the arrow keys.
import page
import ./calendar
import ./demand
import ./dragging { Drag }
import ./gesture
import ./grips { Grip, Notches }
import ./planner

// How many pixels outside a handle the browser may still count the mouse as on it.
const rounding = 3.0

// The dot that the mouse would take is put on top, so that it's the one to light up.
var pointed_at: Grip? = none

// The dot that a press took gets the focus at its `mousedown`, which a tap may send from elsewhere.
var pressed: Grip? = none

pub view Handle(grip: Grip, label: Str, value: Int, most: Int, reading: Str, ...div) {
  <div
    id={id_of(grip)}
    class="handle"
    class.pointed-at={@pointed_at == grip}
    class.held={gesture.held_grip == grip}
    role="slider"
    tabindex="0"
    aria-label={label}
    aria-valuenow={value}
    aria-valuemax={most}
    aria-valuetext={reading}
    on.pointerdown={
      aim = aim_of(event, grip)
      @pressed = aim
      grab(aim, event)
    }
    on.mousemove={@pointed_at = aim_of(event, grip)}
    on.mousedown={
      if @pressed.take() is some(aim) and aim != grip {
        event.prevent_default()
        Window.focus(id_of(aim))
      }
    }
    on.keydown={
      by = arrow(event) else return
      event.prevent_default()
      planner.nudge(grip, by)
    }
    ...
  ></div>
}

fn id_of(grip: Grip) -> HtmlName {
  match grip {
    :corner(index) | :tread(index) | :riser(index) => "dot-step-{index}"
    :floor => "dot-floor"
    :week(week) => "dot-week-{week}"
    :knot(knot) => "dot-knot-{knot}"
  }
}

// The dot whose middle is nearest. Where handles overlap, the browser just hits the one on top.
fn aim_of(event: PointerEvent, hit: Grip) -> Grip {
  dots = match hit {
    :week(_) => List.filled_by(calendar.weeks, week => Grip.week(week))
    :knot(_) => List.filled_by(demand.knots, knot => Grip.knot(knot))
    else => [Grip.floor] + List.filled_by(planner.current.stairs.steps.size, i => Grip.corner(i))
  }

  var aim = hit, least = distance_to(event, hit) else return hit

  // A mouse's press first confirms any typing, which may have moved the dot from under it.
  if not event.touch and least > event.width / 2.0 + rounding { return hit }
  for dot in dots {
    if distance_to(event, dot) is some(away) and away < least { (aim, least) = (dot, away) }
  }

  aim
}

fn distance_to(event: PointerEvent, dot: Grip) -> F64? {
  box = try page.rect("#{id_of(dot)}")
  (box.x + box.width / 2.0 - event.client_x).hypot(box.y + box.height / 2.0 - event.client_y)
}

// The press goes on to the plot round it, which follows the pointer from there.
pub fn grab(grip: Grip, event: PointerEvent) {
  if not is_main_press(event) { return }
  origin = planner.current

  // A press first confirms any typing, which may have dropped the step.
  if not grip.is_on(origin.stairs) { return }
  if grip.step() is some(index) and origin.is_locked(index) { return }
  gesture.start_drag(Drag(:grip(grip), event.id, origin))
}

// On a Mac, a press with Control opens a menu, and its release never comes.
pub fn is_main_press(event: PointerEvent) -> Bool { event.button == 0 and not event.ctrl }

fn arrow(event: KeyEvent) -> Notches? {
  if event.alt or event.ctrl or event.meta { return none }
  count = if event.shift { 5 } else { 1 }
  match event.key {
    "ArrowLeft" => Notches { right: -count }
    "ArrowRight" => Notches { right: count }
    "ArrowDown" => Notches { up: -count }
    "ArrowUp" => Notches { up: count }
    else => none
  }
}
