// How the spark moves in one tick. Speeds are in the sign's units a second.
import ./course { Course, Foothold, left_edge, star_radius }
import ./point { Point }
import ./rail { reach }

pub const ticks_per_second = 60
const tick = 1.0 / F64(ticks_per_second)

// On a rail, push and drag balance at about 400, and gravity adds to that on the way down.
const push = 880.0
const rail_drag = 2.2
const rail_gravity = 330.0
const braking = 2600.0

// Nothing holds the spark to this, but drag keeps it slower, even down an endless stem.
const top_speed = 560.0

// A jump goes higher and further for the speed that's carried into it.
const standing_jump = 610.0
const lift_per_speed = 0.38
const carried_speed = 0.88

const gravity = 1450.0
const air_push = 1100.0
const air_speed = 180.0
pub const air_drag = 5.0

// This is slow enough that the spark can't pass through a tube between two ticks.
const fastest_fall = 900.0
const bottom_edge = 330.0

pub table Steer | direction: Int {
  back          | -1
  still         | 0
  forward       | 1
}

// This is what was pressed, which may have no effect. `way_back` says whether going back works.
pub data Input { steer: Steer = :still, jumps: Bool = false, asks_to_go_back: Bool = false }

pub type Ride {
  pub readonly foothold: Foothold,
  pub readonly along: F64 = 0.0,
  pub readonly speed: F64 = 0.0,
}
  claim @speed.abs() <= top_speed

// The takeoff is the spark as it was when it jumped.
pub type Flight {
  pub readonly position: Point,
  pub readonly velocity: Point = Point {},
  pub readonly takeoff: Ride,
}
  claim @velocity.x.abs() <= top_speed and @velocity.y.abs() <= fastest_fall

pub type Spark = riding(Ride) | flying(Flight) | fallen(Point) | home

pub const at_the_start = Spark.riding(Ride { foothold: :bracket(0), along: 16.0 })

// Returns the place of the letter that supports the spark, if one does.
pub fn Spark.letter(self) -> Int? {
  :riding(ride) = self else return none
  :letter(place) = ride.foothold else return none
  place
}

// In the air, this is the ride that it jumped from.
pub fn Spark.last_ride(self) -> Ride? {
  match self {
    :riding(ride) => ride
    :flying(flight) => flight.takeoff
    :fallen(_) | :home => none
  }
}

pub fn Spark.position(self, course: Course) -> Point {
  match self {
    :riding(ride) => course.rail(ride.foothold).at(ride.along)
    :flying(flight) => flight.position
    :fallen(position) => position
    :home => course.star()
  }
}

// Returns the rail to whose start this input takes the spark back, if it does. A tube that the
// spark has jumped from is dark, and can't support it again.
pub fn Spark.way_back(self, input: Input) -> Foothold? {
  if not input.asks_to_go_back { return none }
  foothold = try @last_ride()?.foothold
  if self is :flying(_) and foothold is :letter(_) { none } else { foothold }
}

pub fn Spark.next(self, input: Input, course: Course, lit: [Bool]) -> Spark {
  claim if result.letter() is some(place) { @letter() == place or lit.get(place) == true }

  // The spark never flies on from within reach of a lit tube, whichever way it's going.
  claim if (self, result) is (:flying(_), :flying(now)) {
    every place, letter in course.sign.letters {
      lit.get(place) != true or not letter.tube.is_within(reach, now.position)
    }
  }

  // Nor does it go far in a tick. catching.stet shows that it's too little to miss a tube.
  claim if (self, result) is (:flying(was), :flying(now)) and is_on_course(was.position, course) {
    is_one_stride(was.position, now.position)
  }

  // Running never skips a letter or ends a run, so a pink letter has to be cleared in the air.
  claim if self is :riding(was) {
    match result {
      :riding(now) => now.foothold == was.foothold or are_neighbors(was.foothold, now.foothold)
      :flying(_) => input.jumps
      :fallen(_) | :home => false
    }
  }

  // Going back on a rail ends at rest at its start, whatever else is pressed.
  claim if input.asks_to_go_back and self is :riding(was) {
    is_at_rest_at_start(result, was.foothold)
  }

  // A flight knows where it began. If that's a bracket, it's where going back in the air ends.
  claim if result is :flying(now) {
    match self {
      :riding(was) => identical(now.takeoff, was)
      :flying(was) => identical(now.takeoff, was.takeoff)
      :fallen(_) | :home => false
    }
  }

  claim if input.asks_to_go_back
      and self is :flying(was)
      and was.takeoff.foothold is :bracket(place) {
    is_at_rest_at_start(result, :bracket(place))
  }

  // Unless it goes back to its bracket, nothing bounces the spark or holds it up, and a flight only
  // ends on what it has come to.
  claim if self is :flying(was)
      and not (input.asks_to_go_back and was.takeoff.foothold is :bracket(_)) {
    may_become(was.next(input.steer, course), result, course)
  }

  if @way_back(input) is some(foothold) { return :riding(Ride { foothold }) }
  match self {
    :riding(ride) if input.jumps => :flying(ride.jump(course))
    :riding(ride) => :riding(ride.next(input.steer, course, lit))
    :flying(flight) => flight.next(input.steer, course).land(course, lit)
    :fallen(_) | :home => self
  }
}

spec fn is_at_rest_at_start(spark: Spark, foothold: Foothold) -> Bool {
  spark is :riding(ride) and ride.foothold == foothold and ride.along == 0.0 and ride.speed == 0.0
}

spec fn are_neighbors(one: Foothold, other: Foothold) -> Bool {
  (one, other) is (:letter(place), :letter(other_place)) and (place - other_place).abs() == 1
}

spec fn may_become(flight: Flight, spark: Spark, course: Course) -> Bool {
  match spark {
    :flying(now) => identical(now, flight)
    :riding(ride) => course.rail(ride.foothold).is_within(reach, flight.position)
    :home => flight.position.distance(course.star()) <= star_radius
    :fallen(_) => flight.position.y > bottom_edge
  }
}

// A million is far beyond any sign, and small enough that rounding doesn't matter.
pub spec fn is_on_course(point: Point, course: Course) -> Bool {
  left_edge <= point.x <= course.star().x <= 1e6 and point.y.abs() <= 1e6
}

pub spec fn is_one_stride(from: Point, to: Point) -> Bool {
  (to.x - from.x).abs() <= 10.0 and (to.y - from.y).abs() <= 16.0
}

fn Ride.jump(self, course: Course) -> Flight {
  lift = standing_jump + @speed.abs() * lift_per_speed
  Flight {
    position: course.rail(@foothold).at(@along),
    velocity: Point { x: @speed * carried_speed, y: -lift },
    takeoff: self,
  }
}

fn Ride.next(self, steer: Steer, course: Course, lit: [Bool]) -> Ride {
  rail = course.rail(@foothold)
  speed = rail_speed(@speed, steer, rail.slope(@along))
  along = @along + speed * tick
  if 0.0 <= along <= rail.length() { return Ride { ..self, along, speed } }

  // The end of a rail holds the spark. Its speed takes a moment to drain, to forgive a late jump.
  arc_across(@foothold, speed, course, lit)
    else Ride { ..self, along: along.clamp(0.0, rail.length()), speed: speed * 0.9 }
}

fn rail_speed(speed: F64, steer: Steer, slope: F64) -> F64 {
  direction = F64(steer.direction)
  if steer == :still or speed * direction < 0.0 {
    return speed - speed.clamp(-braking * tick, braking * tick)
  }

  speed + (direction * push + slope * rail_gravity - speed * rail_drag) * tick
}

fn arc_across(from: Foothold, speed: F64, course: Course, lit: [Bool]) -> Ride? {
  proved require speed.abs() <= top_speed

  :letter(place) = from else return none
  neighbor = if speed > 0.0 { place + 1 } else { place - 1 }
  if not course.can_arc(place, neighbor, lit) { return none }

  along = if speed > 0.0 { 0.0 } else { course.rail(:letter(neighbor)).length() }
  Ride { foothold: :letter(neighbor), along, speed }
}

fn Flight.next(self, steer: Steer, course: Course) -> Flight {
  claim if is_on_course(@position, course) { is_one_stride(@position, result.position) }

  // Gravity pulls at every tick, whatever the spark is passing.
  claim result.velocity.y > @velocity.y or result.velocity.y == fastest_fall
  claim identical(result.position.y, @position.y + result.velocity.y * tick)

  velocity = Point {
    x: drift(@velocity.x, steer),
    y: min(@velocity.y + gravity * tick, fastest_fall),
  }

  moved = @position + velocity * tick
  Flight {
    ..self,
    position: Point { ..moved, x: moved.x.clamp(left_edge, course.star().x) },
    velocity,
  }
}

// Steering keeps the speed of a run-up, but can't add much of its own.
fn drift(speed: F64, steer: Steer) -> F64 {
  if steer == :still { return speed - speed * air_drag * tick }
  direction = F64(steer.direction)
  if speed * direction < air_speed { speed + direction * air_push * tick } else { speed }
}

// A lit tube catches the spark from any side, but a bracket only on the way down.
fn Flight.land(self, course: Course, lit: [Bool]) -> Spark {
  claim every place, letter in course.sign.letters {
    is_touched = lit.get(place) == true and letter.tube.is_within(reach, @position)
    if is_touched { result.letter() is not none } else { result.letter() != place }
  }

  claim if result is :home { @position.distance(course.star()) <= star_radius }

  speed = @velocity.x
  for place, letter in course.sign.letters {
    if lit[place] and letter.tube.grip(@position) is some(along) {
      return :riding(Ride { foothold: :letter(place), along, speed })
    }
  }

  for place, bracket in course.brackets {
    if @velocity.y > 0.0 and bracket.grip(@position) is some(along) {
      return :riding(Ride { foothold: :bracket(place), along, speed })
    }
  }

  if @position.distance(course.star()) <= star_radius { return :home }
  if @position.y > bottom_edge { :fallen(@position) } else { :flying(self) }
}
