// Searches for one jump, by playing it with the same rules that a person plays by.
import ./course { Course, Foothold }
import ./run { RunState }
import ./spark { Flight, Input, Spark, Steer, air_drag, ticks_per_second }

// A jump only counts if it also works when it's this many ticks early or late.
const leeway = 5

// This is longer than any tube takes to run, or any jump to land.
const patience = 4 * ticks_per_second

pub type Goal = foothold(Foothold) | star

pub fn Goal.is_met(self, spark: Spark) -> Bool {
  match self {
    :foothold(foothold) => spark is :riding(ride) and ride.foothold == foothold
    :star => spark == :home
  }
}

pub fn Goal.x(self, course: Course) -> F64 {
  match self {
    :foothold(foothold) => course.middle(foothold)
    :star => course.star().x
  }
}

// Says whether the spark would drift to a stop short of the goal, if the arrow were let go now.
pub fn Goal.is_beyond_drift(self, flight: Flight, course: Course) -> Bool {
  flight.position.x + flight.velocity.x / air_drag < @x(course)
}

// Returns the inputs that take the spark from its foothold to the goal, in a single jump. They run
// straight on if that works, and otherwise back up for a longer run.
pub fn find_jump(state: RunState, goal: Goal, course: Course) -> List<Input>? {
  // A player may land elsewhere or stop, but can always back up, so it has to work from there.
  retreat = ride_to_end(state, :back, course)
  jump = try running_jump(try retreat.last(), goal, course)
  running_jump(state, goal, course) else (holding(:back, retreat.size - 1) + jump)
}

// Returns the inputs that run off the end of a tube and arc to the goal, if that's where it leads.
pub fn find_arc(state: RunState, goal: Goal, course: Course) -> List<Input>? {
  var moments = ride_to_end(state, :forward, course)
  inputs = holding(:forward, moments.size)
  var last = try moments.pop()
  last.step(Input { steer: :forward }, course)
  if goal.is_met(last.spark) { inputs } else { none }
}

pub fn holding(steer: Steer, ticks: Int) -> List<Input> { List.filled(ticks, Input { steer }) }

// Lists the state at each tick, until the spark stops at the end of its rail or leaves it.
pub fn ride_to_end(start: RunState, steer: Steer, course: Course) -> List<RunState> {
  var moments = List<RunState>(), state = start
  while moments.size < patience and state.spark is :riding(before) {
    moments.push(state)
    state.step(Input { steer }, course)
    :riding(now) = state.spark else break
    is_stuck = now.along == before.along and now.speed * F64(steer.direction) > 0.0
    if now.foothold != before.foothold or is_stuck { break }
  }

  moments
}

fn running_jump(state: RunState, goal: Goal, course: Course) -> List<Input>? {
  run_up = ride_to_end(state, :forward, course)
  earliest =
    try first_stretch(run_up, 2 * leeway + 1, moment => fly(moment, goal, course) is not none)
  takeoff = earliest + leeway
  holding(:forward, takeoff) + (try fly(run_up[takeoff], goal, course))
}

// Finds where a number of moments in a row first suit.
pub fn first_stretch(moments: [RunState], length: Int, suits: fn(RunState) -> Bool) -> Int? {
  var start = 0
  while start + length <= moments.size {
    // Looking from the late side lets one miss rule out every start near it.
    miss =
      moments[start..start + length].find_last_where(moment => not suits(moment)) else return start
    start += miss + 1
  }

  none
}

// Jumps, holds forward until the spark would drift to a stop over the goal, and lets go.
fn fly(start: RunState, goal: Goal, course: Course) -> List<Input>? {
  var state = copy start
  var inputs: List<Input> = [Input { steer: :forward, jumps: true }]
  state.step(inputs[0], course)
  while inputs.size < patience and state.spark is :flying(flight) {
    input = Input { steer: if goal.is_beyond_drift(flight, course) { :forward } else { :still } }
    state.step(input, course)
    inputs.push(input)
  }

  if goal.is_met(state.spark) { inputs } else { none }
}
