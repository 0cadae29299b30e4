import ./curves { flatten }

// This goes 40 to the right and then up, and has a dash above its end.
fn corner() -> Rail {
  Rail(flatten("M 0 0 L 40 0 L 40 -41"), trim: flatten("M 36 -80 L 45 -80"))
}

test "a rail is measured along its bends" {
  rail = corner()
  expect rail.length() == 80.0
  expect rail.at(50.0).distance(Point { x: 40.0, y: -10.0 }) < 0.001
  expect rail.slope(10.0) == 0.0 and rail.slope(80.0).is_near(-1.0, 0.001)
  expect rail.bounds == Bounds { left: 0.0, right: 45.0, top: -80.0, bottom: 0.0 }
}

test "a spark grips the nearest point, and only within reach" {
  expect corner().grip(Point { x: 12.0, y: -14.0 }) == 12.0
  expect corner().grip(Point { x: 12.0, y: -14.1 }) is none
}

test "touching the trim puts the spark on the rail itself" {
  expect corner().grip(Point { x: 40.0, y: -90.0 }) == 80.0
}
