// A dot on a chart, which is moved by dragging or by the arrow keys.
import page
import ./gesture
import ./grips { Grip, Notches }
import ./planner
import ./presses

// A dot stays here after its step has gone, but then has no place, and so is never the nearest.
var drawn_dots = Set<Grip>()

// The dot that the mouse would take is put on top, so that it's the one to light up.
var pointed_at: Grip? = none

// The dot that a press took gets the focus at its `mousedown`, which a tap may send from elsewhere.
var pressed: Grip? = none

pub view Handle(grip: Grip, label: Str, value: Int, most: Int, reading: Str, ...div) {
  <div
    id={id_of(grip)}
    class="handle"
    class.pointed-at={@pointed_at == grip}
    class.held={gesture.held_grip == grip}
    role="slider"
    tabindex="0"
    aria-label={label}
    aria-valuenow={value}
    aria-valuemax={most}
    aria-valuetext={reading}
    on.mount={_ = @drawn_dots.add(grip)}
    on.pointerdown={
      aim = aim_of(event, grip)
      @pressed = aim
      presses.grab(aim, event)
    }
    on.mousemove={@pointed_at = aim_of(event, grip)}
    on.mousedown={
      if @pressed.take() is some(aim) and aim != grip {
        event.prevent_default()
        Window.focus(id_of(aim))
      }
    }
    on.keydown={
      by = arrow(event) else return
      event.prevent_default()
      planner.nudge(grip, by)
    }
    ...
  ></div>
}

fn id_of(grip: Grip) -> HtmlName {
  match grip {
    :corner(index) | :tread(index) | :riser(index) => "dot-step-{index}"
    :floor => "dot-floor"
    :week(week) => "dot-week-{week}"
    :knot(knot) => "dot-knot-{knot}"
  }
}

// The dot whose middle is nearest. Where handles overlap, the browser just hits the one on top.
fn aim_of(event: PointerEvent, hit: Grip) -> Grip {
  var aim = hit, least = distance_to(event, hit) else return hit
  if presses.has_dot_moved(event, least) { return hit }
  for dot in @drawn_dots {
    if dot.chart() != hit.chart() { continue }
    if distance_to(event, dot) is some(away) and away < least { (aim, least) = (dot, away) }
  }

  aim
}

fn distance_to(event: PointerEvent, dot: Grip) -> F64? {
  box = try page.rect("#{id_of(dot)}")
  (box.x + box.width / 2.0 - event.client_x).hypot(box.y + box.height / 2.0 - event.client_y)
}

fn arrow(event: KeyEvent) -> Notches? {
  if event.alt or event.ctrl or event.meta { return none }
  count = if event.shift { 5 } else { 1 }
  match event.key {
    "ArrowLeft" => Notches { right: -count }
    "ArrowRight" => Notches { right: count }
    "ArrowDown" => Notches { up: -count }
    "ArrowUp" => Notches { up: count }
    else => none
  }
}
