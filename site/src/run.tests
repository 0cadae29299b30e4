import ./course { Foothold, bracket }
import ./jumps { holding }
import ./point { Point }
import ./samples { go_back }
import ./sign { Sign }
import ./spark { Steer }

// This runs along the first bracket, jumps, and drops onto the first letter.
fn onto_first_letter() -> List<Input> {
  holding(:forward, 40) + [Input { jumps: true }] + holding(:forward, 35) + holding(:still, 60)
}

test "a letter stays lit under the spark, and goes dark when it jumps" {
  course = Course(Sign("mo"), [])
  var state = replay(course, onto_first_letter())
  expect state.spark.letter() == 0 and state.lit == [true, true]
  state.step(Input { jumps: true }, course)
  expect state.lit == [false, true]
}

test "jumping straight up from a letter ends in a fall through it" {
  inputs = onto_first_letter() + [Input { jumps: true }] + holding(:still, 120)
  expect replay(Course(Sign("m"), []), inputs).spark is :fallen(_)
}

test "running through a word burns every letter but the one underfoot" {
  state = replay(Course(Sign("mot"), []), onto_first_letter() + holding(:forward, 600))
  expect state.spark.letter() == 2 and state.lit == [false, false, true]
}

test "however the keys are mashed, every jump comes down" (presses: List<(Input, u8)>) {
  course = Course(Sign("it's 66"), [1, 4])
  var inputs = onto_first_letter()
  for (input, ticks) in presses { inputs += [input] + holding(input.steer, ticks) }
  expect replay(course, inputs + holding(:still, 180)).spark is not :flying(_)
}

fn is_at_rest_at_start(state: RunState, foothold: Foothold) -> Bool {
  state.spark is :riding(ride)
    and ride.foothold == foothold
    and ride.along == 0.0
    and ride.speed == 0.0
}

test "going back along a tube burns nothing, whatever else is pressed" (steer: Steer, jumps: Bool) {
  course = Course(Sign("mot"), [])
  var state = replay(course, onto_first_letter())
  while state.spark.letter() == 0 { state.step(Input { steer: :forward }, course) }
  for input in holding(:forward, 20) + [Input { steer, jumps, asks_to_go_back: true }] {
    state.step(input, course)
  }

  expect is_at_rest_at_start(state, :letter(1)) and state.lit == [false, true, true]
}

test "in the air, the spark goes back to the bracket that it jumped from" {
  var course = Course(Sign("mmm"), [0, 1, 2])
  course.brackets.push(bracket(Point { x: 0.0, y: -150.0 }, 120.0))
  jump = [Input { jumps: true }] + holding(:forward, 20)
  expect is_at_rest_at_start(replay(course, holding(:forward, 30) + jump + [go_back]), :bracket(0))

  onto_second = holding(:forward, 30) + jump + holding(:forward, 15) + holding(:still, 60)
  state = replay(course, onto_second + jump + [go_back])
  expect is_at_rest_at_start(state, :bracket(1)) and state.lit == [true, true, true]
}

test "after a jump from a tube, going back changes nothing, since that letter is dark" {
  course = Course(Sign("m"), [])
  jump = onto_first_letter() + [Input { jumps: true }]
  ticks = each(1, 20, 120)
  state = replay(course, jump + List.filled(ticks, go_back))
  expect state == replay(course, jump + holding(:still, ticks)) and state.lit == [false]
}
