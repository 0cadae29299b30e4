// Plans a way across a whole sign, and bolts on brackets where no jump will do. Nothing here is
// trusted, since offer.stet plays each plan through before the page offers it.
import ./course { Course, bracket }
import ./jumps { Goal, find_arc, find_jump }
import ./point { Point }
import ./rail { Rail, reach }
import ./run { RunState }
import ./spark { Input }

const bracket_length = 120.0
const lowest_bracket = -150.0
const bracket_clearance = 40.0

// This is how far apart a row of brackets is put, at most.
const easy_jump = 360.0

// If a bracket can't be reached where it would look best, it's tried this far to either side.
const nudges = [0.0, -40.0, 40.0, -80.0, -120.0, -160.0, -200.0, -240.0]

pub data Plan { brackets: List<Rail>, inputs: List<Input> }

type Planner { course: Course, state: RunState, inputs: List<Input> = [] }

// Plans to visit each blue letter, from left to right, and then the star.
pub fn plan(take course: Course) -> Plan? {
  var goals = List<Goal>()
  for place, is_pink in course.pink {
    if not is_pink { goals.push(:foothold(:letter(place))) }
  }

  goals.push(:star)

  var planner = Planner { state: RunState(course), course }
  for goal in goals {
    while not planner.reach(goal) {
      if not planner.add_bracket_toward(goal) { return none }
    }
  }

  Plan { brackets: planner.course.brackets, inputs: planner.inputs }
}

fn Planner.reach(edit self, goal: Goal) -> Bool {
  inputs = find_arc(@state, goal, @course) else find_jump(@state, goal, @course) else return false
  for input in inputs { @state.step(input, @course) }
  @inputs.extend(inputs)
  true
}

// Adds a bracket and moves the spark to it. Each is further right than the last, so planning ends.
fn Planner.add_bracket_toward(edit self, goal: Goal) -> Bool {
  :riding(ride) = @state.spark else return false
  start = @course.middle(ride.foothold)
  shortest_stride = if ride.foothold is :bracket(_) { bracket_length + 20.0 } else { 1.0 }
  gap = goal.x(@course) - start
  stride = gap / max(2.0, (gap / easy_jump).ceil())

  for nudge in nudges {
    if stride + nudge < shortest_stride { continue }
    @course.brackets.push(bracket_over(start + stride + nudge, @course))
    if @reach(:foothold(:bracket(@course.brackets.size - 1))) { return true }
    _ = @course.brackets.pop()
  }

  false
}

// Makes a bracket that's centered at x, and clear of the letters below it.
fn bracket_over(x: F64, course: Course) -> Rail {
  margin = bracket_length / 2.0 + reach + 1.0
  var y = lowest_bracket
  for letter in course.sign.letters {
    bounds = letter.tube.bounds
    if bounds.left - margin < x < bounds.right + margin {
      y = min(y, bounds.top - bracket_clearance)
    }
  }

  bracket(Point { x, y }, bracket_length)
}
