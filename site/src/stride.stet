// A stride is the spark's movement in one tick, as it's drawn for a player and for a rival alike.
import ./course { Course }
import ./point { Point }
import ./run { RunState }
import ./spark { Input }

pub data Stride { from: Point, to: Point, went_back: Bool }

// Steps a run whose spark is at `position`. The spark doesn't pass through anything on its way
// back, so that stride begins where it ends, and leaves no streak.
pub fn take_stride(edit state: RunState, position: Point, input: Input, course: Course) -> Stride {
  went_back = state.spark.way_back(input) is not none
  state.step(input, course)
  to = state.spark.position(course)
  Stride { from: if went_back { to } else { position }, to, went_back }
}
