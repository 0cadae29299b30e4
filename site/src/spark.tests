import ./sign { Sign }

const forward = Input { steer: :forward }

fn after(ticks: Int, start: Spark, input: Input, course: Course, lit: [Bool]) -> Spark {
  var spark = start
  for _ in 0..ticks { spark = spark.next(input, course, lit) }
  spark
}

fn on_letter(place: Int, speed: F64 = 0.0) -> Spark {
  :riding(Ride { foothold: :letter(place), speed })
}

test "the spark climbs a stem, and stays where it's left" {
  course = Course(Sign("l"), [])
  climbed = after(38, on_letter(0), forward, course, [true])
  stopped = after(10, climbed, Input {}, course, [true])
  expect stopped.position(course).y < -110.0
  expect after(600, stopped, Input {}, course, [true]) == stopped
}

test "the spark arcs either way to a spare neighbor" {
  course = Course(Sign("ab"), [])
  expect after(300, on_letter(0), forward, course, [true, true]).letter() == 1
  expect after(300, on_letter(1), Input { steer: :back }, course, [true, true]).letter() == 0
}

test "a tube's end holds the spark before a needed letter, a dark one or a space" {
  expect after(300, on_letter(0), forward, Course(Sign("ab"), [1]), [true, true]).letter() == 0
  expect after(300, on_letter(0), forward, Course(Sign("ab"), []), [true, false]).letter() == 0
  expect after(300, on_letter(0), forward, Course(Sign("a b"), []), [true, true]).letter() == 0
}

test "a running jump goes higher and further than a standing one" {
  course = Course(Sign("m"), [])
  [standing, running] = [0.0, 400.0].map(speed => {
    airborne = on_letter(0, speed: speed).next(Input { jumps: true }, course, [true])
    after(30, airborne, forward, course, [false]).position(course)
  }) else panic("expected two jumps")

  expect running.y < standing.y - 70.0 and running.x > standing.x + 90.0
}

test "the fastest fall is caught by a lit tube, and goes through a dark one" {
  course = Course(Sign("z"), [])
  falling = Spark.flying(Flight { position: Point { x: 60.0, y: -900.0 - F64(each(0..15)) } })
  expect after(200, falling, Input {}, course, [true]).position(course).y < -90.0
  expect after(200, falling, Input {}, course, [false]) is :fallen(_)
}

test "a bracket lets the spark jump off, and catches it again" {
  course = Course(Sign("a"), [])
  start = Spark.riding(Ride { foothold: :bracket(0) })
  airborne = start.next(Input { jumps: true }, course, [true])
  expect after(40, airborne, Input {}, course, [true]) is :flying(_)
  expect after(60, airborne, Input {}, course, [true]) == start
}

test "there's no jumping in the air" {
  course = Course(Sign("a"), [])
  airborne = Spark.flying(Flight { position: Point { y: -300.0 } })
  expect airborne.next(Input { jumps: true }, course, [true])
    == airborne.next(Input {}, course, [true])
}

test "a jump that would overshoot drops onto the star" {
  course = Course(Sign("a"), [])
  flight = Flight { position: Point { x: 280.0, y: -500.0 }, velocity: Point { x: 400.0 } }
  expect after(100, :flying(flight), forward, course, [true]) == :home
}
