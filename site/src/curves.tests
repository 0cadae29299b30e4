test "a curve bulges three quarters of the way to its control points" {
  points = flatten("M 0 0 C 0 100 80 100 80 0")
  expect points[12] == Point { x: 40.0, y: 75.0 }
  expect points.last() == Point { x: 80.0 }
}

test "even spacing carries on round a corner" {
  points = space_evenly(flatten("M 0 0 L 8 0 L 8 8"), 5.0)
  expect points.map(point => (point.x, point.y)) == [(0.0, 0.0), (5.0, 0.0), (8.0, 2.0), (8.0, 7.0)]
}
