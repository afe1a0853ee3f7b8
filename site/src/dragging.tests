import ./examples { round_season }
import ./shoppers { Market }

fn sketched(pen: Pen, stroke: [Point]) -> Market {
  var season = round_season()
  var drag = Drag(:pen(pen), 1, season)
  for point in stroke { season = drag.move_to(point, season) }
  season.market
}

test "a demand curve that's sketched slowly lies on the line that was drawn, up or down" {
  // The line runs from 20% at $200 to 84% at $40, and the pointer is heard at every dollar.
  down = List.filled_by(161, i => Point { x: 20.0 + 0.4 * F64(i), y: 20_000.0 - 100.0 * F64(i) })
  stroke = if each(true, false) { down } else { down.reversed() }
  expect sketched(:curve, stroke).curve.percents == [84, 76, 68, 60, 52, 44, 36, 28, 20]
}
