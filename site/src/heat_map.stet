// While a step is held, this shows where it may go, and in green, where it would earn more.
import ./ladder
import ./prospects { Prospect }
import ./season { Margin, Season }

// `season` is from before the drag, so the map is worked out just once.
pub view HeatMap(season: Season, index: Size, baseline: Margin) {
  live places = prospects.for_step(season, index, baseline)

  <g class="heat-map">
    for shade in 0..=prospects.shades {
      <path class="shade-{shade}" d={cells(@places.filter(place => place.shade == shade))}/>
    }
  </g>
}

// Only rungs get a cell, since the cell of any other price would overlap theirs.
fn cells(places: [Prospect]) -> Text {
  height = ladder.spacing.units
  var path = ""
  for place in places {
    if not ladder.is_rung(place.step.price) { continue }
    path += "M {place.step.day} {place.step.price.units} m -0.45 -{height / 2 - 30} h 0.9 v {height - 60} h -0.9 Z "
  }

  path
}
