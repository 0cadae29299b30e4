import math { tau }
import ./samples { characters }
import ./sign { Sign }

const forward = Input { steer: :forward }

fn after(ticks: Int, start: Spark, input: Input, course: Course, lit: [Bool]) -> Spark {
  var spark = start
  for _ in 0..ticks { spark = spark.next(input, course, lit) }
  spark
}

fn on_letter(place: Int, speed: F64 = 0.0) -> Spark {
  :riding(Ride { foothold: :letter(place), speed })
}

fn in_the_air(position: Point, velocity: Point = Point {}) -> Spark {
  :flying(Flight { position, velocity, takeoff: Ride { foothold: :bracket(0) } })
}

test "the spark climbs a stem, and stays where it's left" {
  course = Course(Sign("l"), [])
  climbed = after(38, on_letter(0), forward, course, [true])
  stopped = after(10, climbed, Input {}, course, [true])
  expect stopped.position(course).y < -110.0
  expect after(600, stopped, Input {}, course, [true]) == stopped
}

test "the spark arcs either way to a blue neighbor" {
  course = Course(Sign("ab"), [])
  expect after(300, on_letter(0), forward, course, [true, true]).letter() == 1
  expect after(300, on_letter(1), Input { steer: :back }, course, [true, true]).letter() == 0
}

test "a tube's end holds the spark before a pink letter, a dark one or a space" {
  expect after(300, on_letter(0), forward, Course(Sign("ab"), [1]), [true, true]).letter() == 0
  expect after(300, on_letter(0), forward, Course(Sign("ab"), []), [true, false]).letter() == 0
  expect after(300, on_letter(0), forward, Course(Sign("a b"), []), [true, true]).letter() == 0
}

test "a running jump goes higher and further than a standing one" {
  course = Course(Sign("m"), [])
  [standing, running] = [0.0, 400.0].map(speed => {
    airborne = on_letter(0, speed: speed).next(Input { jumps: true }, course, [true])
    after(30, airborne, forward, course, [false]).position(course)
  }) else panic("expected two jumps")

  expect running.y < standing.y - 70.0 and running.x > standing.x + 90.0
}

test "the fastest fall is caught by a lit tube, and goes through a dark one" {
  course = Course(Sign("z"), [])
  falling = in_the_air(Point { x: 60.0, y: -900.0 - F64(each(0..15)) })
  expect after(200, falling, Input {}, course, [true]).position(course).y < -90.0
  expect after(200, falling, Input {}, course, [false]) is :fallen(_)
}

// Says which side of the line from a to b a point is on, by its sign.
fn side(a: Point, b: Point, point: Point) -> F64 {
  (b.x - a.x) * (point.y - a.y) - (b.y - a.y) * (point.x - a.x)
}

// This knows nothing of the spark's reach, and goes by the line that's drawn.
fn crosses(from: Point, to: Point, line: [Point]) -> Bool {
  any i in 1..line.size {
    side(from, to, line[i - 1]) * side(from, to, line[i]) <= 0.0
      and side(line[i - 1], line[i], from) * side(line[i - 1], line[i], to) < 0.0
  }
}

// Lists velocities in 16 directions, from half speed to the fastest that a Flight can have.
fn velocities() -> List<Point> {
  List.filled_by(16, turn => F64(turn) * tau / 16.0).flat_map(angle => {
    longer = max(angle.cos().abs(), angle.sin().abs())
    fastest = Point { x: angle.cos() / longer * top_speed, y: angle.sin() / longer * fastest_fall }
    [0.5, 0.75, 1.0].map(share => fastest * share)
  })
}

// A jump can begin within reach of another tube, which the proof leaves out. It can't begin closer
// than 10, so this starts from half of that.
test "every lit tube catches a spark that crosses it, from any side and however fast" {
  set_time_limit(120s)
  course = Course(Sign("{Char(characters[each(0..characters.size)])}"), [])
  tube = course.sign.letters[0].tube
  var crossings = 0
  for piece in (tube.points + tube.trim).chunks(3) {
    for velocity in velocities() {
      for lead in [0.35, 0.5, 0.7, 0.95] {
        from = piece[0] - velocity * (tick * lead)
        if tube.is_within(5.0, from) { continue }

        spark = in_the_air(from, velocity: velocity)
        :flying(through_dark) =
          spark.next(Input {}, course, [false]) else panic("a dark tube caught it")
        if [tube.points, tube.trim].any(line => crosses(from, through_dark.position, line)) {
          crossings += 1
          expect spark.next(Input {}, course, [true]).letter() == 0
        }
      }
    }
  }

  expect crossings > 100
}

test "every tube is as the proof of catching takes it to be" {
  course = Course(Sign("{Char(characters[each(0..characters.size)])}".repeat(24)), [])
  for letter in course.sign.letters {
    for line in [letter.tube.points, letter.tube.trim] {
      expect every i in 1..line.size { line[i - 1].distance(line[i]) <= 4.000001 }
      expect line.all(point => left_edge <= point.x <= course.star().x <= 1e6)
    }
  }
}

test "a bracket lets the spark jump off, and catches it again" {
  course = Course(Sign("a"), [])
  start = Spark.riding(Ride { foothold: :bracket(0) })
  airborne = start.next(Input { jumps: true }, course, [true])
  expect after(40, airborne, Input {}, course, [true]) is :flying(_)
  expect after(60, airborne, Input {}, course, [true]) == start
}

test "a bracket doesn't catch a spark that's still rising, however slowly" {
  (speed_down, is_caught) = each((-30.0, false), (-20.0, true))  // Gravity adds 24 in a tick.
  airborne = in_the_air(Point { x: -200.0, y: -110.0 }, velocity: Point { y: speed_down })
  spark = airborne.next(Input {}, Course(Sign("a"), []), [true])
  expect (spark is :riding(_)) == is_caught
}

test "there's no jumping in the air" {
  course = Course(Sign("a"), [])
  airborne = in_the_air(Point { y: -300.0 })
  expect airborne.next(Input { jumps: true }, course, [true])
    == airborne.next(Input {}, course, [true])
}

test "a jump that would overshoot drops onto the star" {
  course = Course(Sign("a"), [])
  airborne = in_the_air(Point { x: 280.0, y: -500.0 }, velocity: Point { x: 400.0 })
  expect after(100, airborne, forward, course, [true]) == :home
}
