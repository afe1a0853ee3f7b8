// While a step is held, this shows where it may go, and in green, where it would earn more.
import ./forecasting { Margin, margin_of }
import ./gesture
import ./grips
import ./ladder
import ./money { Price, Usd }
import ./planner
import ./prospects
import ./season { Season }
import ./staircase { Step }

// The keyboard's way to hold a step is to press Space on its dot.
var asked_for: Size? = none

// During a drag this is the season at the press, so the map is worked out just once.
live mapped_season = gesture.before_drag else planner.settled

// A step that's locked has nowhere to go, so it has no map either.
live has_step_gone = @asked_for is some(index)
  and (planner.settled.stairs.steps.get(index) is not some(step) or planner.settled.is_locked(step))

// The step whose map is showing.
pub live shown_for = if gesture.before_drag is not none {
  gesture.held_grip?.step()
} else if @has_step_gone {
  none
} else {
  @asked_for
}

pub fn toggle(index: Size) {
  @asked_for = if @asked_for == index { none } else { index }
}

pub fn hide() { @asked_for = none }

// A dot that's removed gets no blur.
task forget_removed_step {
  run while @has_step_gone

  hide()
}

pub view HeatMap(index: Size) {
  live paths = shapes(@mapped_season, index, margin_of(planner.settled))

  <g class="heat-map">
    for shade, path in @paths key shade { <path class="shade-{shade}" d={path}/> }
  </g>
}

// The cells of each shade, as a single shape.
fn shapes(season: Season, index: Size, baseline: Margin) -> List<Text> {
  prices = grips.prices_open_to(season, index)
  outlines = Map.of(prices, price => (price, outline(price, prices)))
  var paths: List<Text> = List.filled(prospects.shades + 1, "")
  for place in prospects.for_step(season, index, baseline) {
    Step { day, price } = place.step
    paths[place.shade] += "M {day} {price.units} {outlines[price]}"
  }

  paths
}

// A cell reaches nearly halfway to the next price each way. That's less than half a rung beside the
// floor or a typed price.
fn outline(price: Price, prices: [Price]) -> Text {
  below = reach(prices.filter(other => other < price).map(other => price - other))
  above = reach(prices.filter(other => other > price).map(other => other - price))
  "m -0.45 -{below.to_fixed(2)} h 0.9 v {(below + above).to_fixed(2)} h -0.9 Z "
}

fn reach(gaps: [Usd]) -> F64 { 0.44 * F64((gaps.min() else ladder.spacing).units) }
