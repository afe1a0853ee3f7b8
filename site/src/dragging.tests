import ./forecasting { margin_of }
import ./prospects
import ./samples { StairsParts, round_season }
import ./shoppers { Market }

fn sketched(pen: Pen, stroke: [Point]) -> Market {
  var drag = Drag(:pen(pen), 1, round_season())
  for point in stroke { drag.move_to(point) }
  drag.draft.market
}

test "a demand curve that's sketched slowly lies on the line that was drawn, up or down" {
  // The line runs from 20% at $200 to 84% at $40, and the pointer is heard at every dollar.
  down = List.filled_by(161, i => Point { x: 20.0 + 0.4 * F64(i), y: 20_000.0 - 100.0 * F64(i) })
  stroke = if each(true, false) { down } else { down.reversed() }
  expect sketched(:curve, stroke).curve.percents == [84, 76, 68, 60, 52, 44, 36, 28, 20]
}

type Hundredth = Int where 0 <= it <= 100
type Slope = Int where -5 <= it <= 5

// A straight stroke that's heard at its two ends, and at these hundredths of the way along.
fn straight(from: Point, to: Point, heard_at: [Hundredth], is_backward: Bool) -> List<Point> {
  between = heard_at.sorted().map(hundredths => {
    along = F64(hundredths) / 100.0
    Point { x: from.x + along * (to.x - from.x), y: from.y + along * (to.y - from.y) }
  })

  stroke = [from] + between + [to]
  if is_backward { stroke.reversed() } else { stroke }
}

test "a straight sketch puts every dot on its line, whatever its speed and direction" (
  slope: Slope,
  heard_at: List<Hundredth>,
  is_backward: Bool,
) {
  // Each stroke goes a little past the first and the last dot.
  fall = slope.abs()
  cheap = Point { x: 70.0 + 0.25 * F64(fall), y: 3500.0 }
  dear = Point { x: 70.0 - 8.25 * F64(fall), y: 20_500.0 }
  expect sketched(:curve, straight(cheap, dear, heard_at, is_backward)).curve.percents
    == List.filled_by(9, knot => 70 - fall * knot)

  opening = Point { x: 0.0, y: 2000.0 - 12.5 * F64(slope) }
  closing = Point { x: 56.0, y: 2000.0 + 187.5 * F64(slope) }
  expect sketched(:traffic, straight(opening, closing, heard_at, is_backward)).traffic
    == List.filled_by(8, week => 2000 + 25 * slope * week)
}

test "one drag reaches each price that a step's heat map offers, in order, on any of its days" (
  parts: StairsParts,
  step_pick: u8,
  place_pick: u16,
) {
  season = parts.in_round_season()
  index = Int(step_pick) % season.stairs.steps.size
  offered = prospects.for_step(season, index, margin_of(season)).map(place => place.step)
  day = offered[Int(place_pick) % offered.size].day

  from = season.stairs.steps[index]
  var drag = Drag(:grip(:corner(index)), 1, season)
  drag.move_to(Point { x: F64(from.day), y: F64(from.price.units) })

  // The pointer sweeps up that day, from $5 under the chart to $5 over it.
  reached = List.filled_by(69, i => {
    drag.move_to(Point { x: F64(day), y: 3500.0 + 250.0 * F64(i) })
    drag.draft.stairs.steps[index]
  })

  expect Set.of(reached).keys()
    == offered.filter(step => step.day == day).sorted_by(step => step.price)
}
