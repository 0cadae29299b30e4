// Works out where a jump is going, so that the player can see it.
import ./course { Course }
import ./point { Point }
import ./run { Run }
import ./spark { Input, Spark, Steer }

pub type Landing = safe | too_far | on_needed | nowhere

// The path has a point for each tick.
pub data Aim { path: List<Point>, landing: Landing }

// What the player has to do now, to follow a green line.
pub type Cue = jump | carry_on

pub fn Aim.cue(self, spark: Spark) -> Cue? {
  claim (result is none) == (@landing != :safe)
  claim (result == :jump) == (@landing == :safe and spark is :riding(_))

  if @landing != :safe { return none }
  if spark is :riding(_) { :jump } else { :carry_on }
}

// Follows the spark if it jumps now, or flies on, and is steered the same way until it comes down.
pub fn aim(from: Run, steer: Steer, course: Course) -> Aim {
  var run = copy from, path = List<Point>()
  loop {
    run.step(Input { steer, jumps: true }, course)
    path.push(run.spark.position(course))
    if run.spark is not :flying(_) { return Aim { path, landing: landing_of(from, run, course) } }
  }
}

// A jump back onto the same bracket gets nowhere, just as a fall does.
fn landing_of(from: Run, run: Run, course: Course) -> Landing {
  if run.spark is :fallen(_) { return :nowhere }
  if (from.spark, run.spark) is (:riding(before), :riding(after))
      and before.foothold == after.foothold {
    return :nowhere
  }

  if run.spark.letter() is some(place) and course.needed[place] { return :on_needed }
  if run.has_skipped_spare(course) { :too_far } else { :safe }
}
