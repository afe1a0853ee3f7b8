import ./examples { round_market }

test "a quick stroke sets the weeks that it jumps over, in either direction" {
  (early, late) = (Point { x: 10.5, y: 1000.0 }, Point { x: 31.5, y: 2500.0 })
  expect drawn(round_market(), :traffic, early, late).traffic[..6]
    == [700, 700, 1500, 2000, 2500, 700]
  expect drawn(round_market(), :traffic, late, early).traffic[..6]
    == [700, 1000, 1500, 2000, 700, 700]
}

test "a stroke that leaves the chart stays at its edge" {
  outside = Point { x: 900.0, y: 90_000.0 }
  expect drawn(round_market(), :traffic, outside, outside).traffic[7] == 3000
  expect drawn(round_market(), :curve, outside, outside).curve.percents.all(it => it == 100)
}
