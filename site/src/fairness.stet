// Checks that a player who waits for a green line will get one.
import ./aim { aim }
import ./course { Course }
import ./jumps { first_stretch, ride_to_end }
import ./run { RunState }
import ./spark { Input, ticks_per_second }

const fewest_green_ticks = ticks_per_second / 10

pub fn shows_every_jump(route: [Input], course: Course) -> Bool {
  var state = RunState(course)
  for input in route {
    if input.jumps and not turns_green(state, course) { return false }
    state.step(input, course)
  }

  true
}

// Goes back to the start of the spark's rail, and watches the line on the way to its end.
fn turns_green(state: RunState, course: Course) -> Bool {
  retreat = ride_to_end(state, :back, course)
  run_up = ride_to_end(retreat.last() else return false, :forward, course).filter(
    moment => moment.spark is :riding(ride) and ride.along < course.rail(ride.foothold).length()
  )

  first_green = first_stretch(run_up, fewest_green_ticks, moment => {
    aim(moment, :forward, course).landing == :safe
  })

  first_green is not none
}
