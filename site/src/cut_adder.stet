// The two ways to add a cut: a button, and a press on the open part of the price chart.
import icons { Icon }
import ./calendar
import ./dragging { Drag }
import ./frame { Point }
import ./gesture
import ./money { dollars }
import ./new_cuts { NewCut }
import ./planner
import ./plot { Pin }
import ./presses { is_main_press }
import ./season { Season }

const area = frame.prices

var pointer: Point? = none

pub view AddButton() {
  live cut = new_cuts.anywhere(planner.settled)

  live obstacle = if planner.settled.is_over() {
    "The season is over."
  } else {
    "There's no room for another cut."
  }

  fn add() {
    NewCut { index, step } = @cut else return
    planner.change_step(:add(index, step))
  }

  <button
    class="small"
    disabled={@cut is none}
    data-tip={if @cut is none { @obstacle } else { none }}
    on.click={add()}
  >
    <Icon name={icons.plus}/>"Add a cut"
  </button>
}

// Adds a cut and picks it up, as one gesture. A finger on the open chart is left to scroll the
// page.
fn add_cut_at(event: PointerEvent) {
  if event.touch or not is_main_press(event) { return }
  season = planner.current
  cut = new_cuts.at(season, area.point_of(event)) else return
  stairs = season.after(:add(cut.index, cut.step)) else panic("a new cut fits")
  gesture.start_drag(Drag(:grip(:corner(cut.index)), event.id, Season { ..season, stairs }))
}

pub view OpenSpace() {
  <rect
    class="open-space"
    y={area.bottom}
    width={area.right}
    height={area.height()}
    on.pointerdown={add_cut_at(event)}
    on.pointermove={@pointer = if event.touch { none } else { area.point_of(event) }}
    on.pointerleave={@pointer = none}
  />
}

// Shows the cut that a press would add.
pub view Offer() {
  if gesture.held_grip is not none { return }

  point = @pointer else return
  step = new_cuts.at(planner.current, point)?.step else return

  <Pin frame={area} x={F64(step.day)} y={F64(step.price.units)}>
    <span class="offer-dot"><Icon name={icons.plus}/></span>
    <span class="caption offer">"{dollars(step.price)} on {calendar.label(step.day)}"</span>
  </Pin>
}
