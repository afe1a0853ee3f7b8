// While a step is held, this shows where it may go, and in green, where it would earn more.
import ./ladder
import ./planner
import ./prospects { Prospect }

// The keyboard's way to hold a step is to press Space on its dot.
var asked_for: Size? = none

// During a drag this is the season at the press, so the map is worked out just once.
live mapped_season = planner.before_drag else planner.settled

live has_step_gone = @asked_for is some(index) and index >= planner.settled.stairs.steps.size

// The step whose map is showing.
pub live shown_for = if planner.before_drag is not none {
  planner.held?.step()
} else if @has_step_gone {
  none
} else {
  @asked_for
}

pub fn toggle(index: Size) {
  @asked_for = if @asked_for == index { none } else { index }
}

pub fn hide() { @asked_for = none }

// A dot that's removed gets no blur.
task forget_removed_step {
  run while @has_step_gone

  hide()
}

pub view HeatMap(index: Size) {
  live places = prospects.for_step(@mapped_season, index, planner.settled.margin())

  <g class="heat-map">
    for shade in 0..=prospects.shades {
      <path class="shade-{shade}" d={cells(@places.filter(place => place.shade == shade))}/>
    }
  </g>
}

// Only rungs get a cell, since the cell of any other price would overlap theirs.
fn cells(places: [Prospect]) -> Text {
  height = ladder.spacing.units
  var path = ""
  for place in places {
    if not ladder.is_rung(place.step.price) { continue }
    path += "M {place.step.day} {place.step.price.units} m -0.45 -{height / 2 - 30} h 0.9 v {height - 60} h -0.9 Z "
  }

  path
}
