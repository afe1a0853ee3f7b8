import ./samples { round_market }

test "a quick stroke sets the weeks that it jumps over, in either direction" {
  (early, late) = (Point { x: 10.5, y: 1000.0 }, Point { x: 31.5, y: 2500.0 })
  expect drawn(round_market(), :traffic, [early, late]).traffic[..6]
    == [700, 1000, 1500, 2000, 2500, 700]
  expect drawn(round_market(), :traffic, [late, early]).traffic[..6]
    == [700, 1000, 1500, 2000, 2500, 700]
}

test "a stroke that leaves the chart stays at its edge" {
  outside = Point { x: 900.0, y: 90_000.0 }
  expect drawn(round_market(), :traffic, [outside]).traffic[7] == 3000
  expect drawn(round_market(), :curve, [outside]).curve.percents.all(it => it == 100)
}

fn stroke(points: [(F64, F64)]) -> List<Point> { points.map(((x, y)) => Point { x, y }) }

test "a stroke that keeps to one week drags its bar, even after crossing its middle" {
  wobbly = stroke([(10.0, 1000.0), (11.0, 1100.0), (12.0, 2000.0)])
  expect drawn(round_market(), :traffic, wobbly).traffic[..3] == [700, 2000, 700]
}

test "going back over a week redraws it, and one that's only approached takes the nearest value" {
  there_and_back = stroke([(5.0, 1000.0), (15.0, 1000.0), (16.0, 2000.0), (8.0, 2000.0)])
  expect drawn(round_market(), :traffic, there_and_back).traffic[..4] == [1000, 2000, 2000, 700]
}

test "where a sketched curve bends back, the dot that's nearest the pointer wins" {
  bent = stroke([(35.0, 12_000.0), (45.0, 14_000.0)])
  expect drawn(round_market(), :curve, bent).curve.percents[3..7] == [60, 45, 45, 30]
  expect drawn(round_market(), :curve, bent.reversed()).curve.percents[3..7] == [60, 35, 35, 30]
}
