// The spark looks for a tube only once a tick. This proves that it can't slip through in between.
import ./course { Course }
import ./point { Point }
import ./rail { Rail, reach }
import ./spark { Flight, Input, Spark, is_on_course, is_one_stride }

// A spark that's clear of a lit tube, and still flying a tick later, hasn't crossed that tube.
pub proof fn never_flies_through(
  flight: Flight,
  input: Input,
  course: Course,
  lit: [Bool],
  place: Int,
  on_tube: Point,
  share: F64,
) {
  require is_on_course(flight.position, course), 0.0 <= share <= 1.0
  require 0 <= place < course.sign.letters.size, lit.get(place) == true
  require is_part_of(on_tube, course.sign.letters[place].tube.value)
  require not course.sign.letters[place].tube.is_within(reach, flight.position)

  claim if Spark.flying(flight).next(input, course, lit) is :flying(now) {
    not touches(flight.position.toward(now.position, share), on_tube)
  }

  :flying(now) = Spark.flying(flight).next(input, course, lit) else return
  (from, to) = (flight.position, now.position)
  if not touches(from.toward(to, share), on_tube) { return }
  nearer_end(from.x, to.x, 10.0, share, on_tube.x)
  nearer_end(from.y, to.y, 16.0, share, on_tube.y)
  is_in_reach(course.sign.letters[place].tube.value, on_tube, if share <= 0.5 { from } else { to })
}

pub spec fn is_part_of(point: Point, tube: Rail) -> Bool {
  (any own in tube.points { identical(own, point) })
    or (any own in tube.trim { identical(own, point) })
}

// A tube's points are at most 4 apart, so a line that crosses it comes within 2 of one.
pub spec fn touches(spark: Point, on_tube: Point) -> Bool {
  spark.x - 2.0 <= on_tube.x <= spark.x + 2.0 and spark.y - 2.0 <= on_tube.y <= spark.y + 2.0
}

proof fn nearer_end(from: F64, to: F64, stride: F64, share: F64, own: F64) {
  require from.abs() <= 1e6,
    to.abs() <= 2e6,
    (to - from).abs() <= stride <= 16.0,
    0.0 <= share <= 1.0
  require from + (to - from) * share - 2.0 <= own <= from + (to - from) * share + 2.0
  claim own.abs() <= 2e6
  claim if share <= 0.5 { (own - from).abs() <= stride / 2.0 + 2.1 }
  claim if share > 0.5 { (own - to).abs() <= stride / 2.0 + 2.1 }

  prove if share > 0.5 { ((to - from) * (1.0 - share)).abs() <= stride / 2.0 + 0.01 }
}

proof fn is_in_reach(tube: Rail, on_tube: Point, spark: Point) {
  require is_part_of(on_tube, tube)
  require on_tube.x.abs() <= 2e6, on_tube.y.abs() <= 2e6, spark.x.abs() <= 2e6, spark.y.abs() <= 2e6
  require (on_tube.x - spark.x).abs() <= 7.1, (on_tube.y - spark.y).abs() <= 10.1
  claim tube.is_within(reach, spark)

  prove on_tube.squared_distance(spark) <= reach * reach
}
