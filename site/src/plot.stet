// The parts that every chart is made of. Shapes are drawn in the chart's own units, in an SVG that
// stretches to fit. Words and handles are HTML on top of it, so they keep their size on any screen.
import ./calendar
import ./dragging { Drag }
import ./frame { Frame }
import ./gesture
import ./labels { Label }
import ./money
import ./planner
import ./presses { is_main_press }
import ./sketch { Pen }

// With a pen, a press that misses the handles draws. A finger is left to scroll the page.
pub view Plot(frame: Frame, pen: Pen? = none, children: view(), ...div) {
  fn press(event: PointerEvent) {
    if pen is some(chosen) and is_main_press(event) and not event.touch {
      gesture.start_drag(Drag(:pen(chosen), event.id, planner.current))
    }

    gesture.drag_to(frame.point_of(event), event.id)
  }

  <div
    class="plot"
    class.sketchable={pen is not none}
    on.pointerdown={press(event)}
    on.pointermove={gesture.drag_to(frame.point_of(event), event.id)}
    on.pointerup={gesture.release(event.id)}
    on.pointercancel={gesture.interrupt(event.id)}
    ...
  >
    children()
  </div>
}

// The drawing is flipped, so that larger numbers are higher up.
pub view Drawing(frame: Frame, label: Str, children: view()) {
  <svg
    viewBox="0 {-frame.top} {frame.right} {frame.height()}"
    preserveAspectRatio="none"
    role="img"
    aria-label={label}
  >
    <g transform="scale(1 -1)">children()</g>
  </svg>
}

// Puts something at a point of the chart.
pub view Pin(frame: Frame, x: F64, y: F64, children: view(), ...div) {
  <div
    class="pin"
    style.left="{frame.percent_across(x)}%"
    style.bottom="{frame.percent_up(y)}%"
    ...
  >
    children()
  </div>
}

pub view GridLine(frame: Frame, y: Int, label: Str) {
  <div class="grid-line" aria-hidden="true" style.bottom="{frame.percent_up(F64(y))}%">
    <span>{label}</span>
  </div>
}

const dollars_between_lines = 40

// Rules a chart whose frame is `against_prices`.
pub view PriceLines(frame: Frame) {
  (lowest, highest) = (money.lowest_price.units / 100, money.highest_price.units / 100)

  for price in lowest..=highest by dollars_between_lines {
    <GridLine frame={frame} y={price * 100} label="${price}"/>
  }
}

// Rules a chart of the season into weeks.
pub view Weeks(has_dates: Bool = true) {
  <div class="weeks" aria-hidden="true">
    for week in 0..calendar.weeks {
      <div>
        if has_dates { <span>{calendar.label(week * 7)}</span> }
      </div>
    }
  </div>
}

// Shades a chart's closed days, and draws a line where today begins.
pub view ClosedDays(frame: Frame, has_label: Bool = true) {
  today = planner.current.today()

  if today == 0 { return }

  <div class="closed-days" style.width="{frame.percent_across(F64(today))}%">
    if not planner.current.is_over() {
      <div class="today">
        if has_label {
          <span class.near-end={Label.today.would_stick_out(today)}>"Today"</span>
        }
      </div>
    }
  </div>
}
