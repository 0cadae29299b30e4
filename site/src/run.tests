import ./sign { Sign }
import ./spark { Steer }

fn hold(steer: Steer, ticks: Int) -> List<Input> { List.filled(ticks, Input { steer }) }

// This runs along the first bracket, jumps, and drops onto the first letter.
fn onto_first_letter() -> List<Input> {
  hold(:forward, 40) + [Input { jumps: true }] + hold(:forward, 35) + hold(:still, 60)
}

test "a letter stays lit under the spark, and goes dark when it jumps" {
  course = Course(Sign("mo"), [])
  var run = replay(course, onto_first_letter())
  expect run.spark.letter() == 0 and run.lit == [true, true]
  run.step(Input { jumps: true }, course)
  expect run.lit == [false, true]
}

test "jumping straight up from a letter ends in a fall through it" {
  inputs = onto_first_letter() + [Input { jumps: true }] + hold(:still, 120)
  expect replay(Course(Sign("m"), []), inputs).spark is :fallen(_)
}

test "running through a word burns every letter but the one underfoot" {
  run = replay(Course(Sign("mot"), []), onto_first_letter() + hold(:forward, 600))
  expect run.spark.letter() == 2 and run.lit == [false, false, true]
}

test "however the keys are mashed, every jump comes down" (presses: List<(Input, u8)>) {
  course = Course(Sign("it's 66"), [1, 4])
  var inputs = onto_first_letter()
  for (input, ticks) in presses { inputs += [input] + hold(input.steer, ticks) }
  expect replay(course, inputs + hold(:still, 180)).spark is not :flying(_)
}
