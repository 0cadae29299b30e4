import ./course { bracket }
import ./offer { Offer }
import ./point { Point }
import ./sign { Sign }

test "a route isn't shown if one of its later jumps can never be green" {
  offer = Offer.find(Sign("o mmm"), "mm")
  expect shows_every_jump(offer.route, offer.course)
  unhelped = Course(offer.course.sign, offer.places)
  expect turns_green(RunState(unhelped), unhelped) and not shows_every_jump(offer.route, unhelped)
}

// Counts the most green ticks together along the first bracket, short of its end.
fn longest_green(course: Course) -> Int {
  var state = RunState(course), greens = 0, longest = 0
  for _ in 0..60 { state.step(Input { steer: :back }, course) }
  while state.spark.position(course).x < -94.0 {
    greens = if aim(state, :forward, course).landing == :safe { greens + 1 } else { 0 }
    longest = max(longest, greens)
    state.step(Input { steer: :forward }, course)
  }

  longest
}

test "as a bracket is moved out of range, six green ticks are enough, and five aren't" {
  var lengths = Set<Int>()
  for x in 200..320 {
    var course = Course(Sign("mmmo"), [0, 1, 2])
    course.brackets.push(bracket(Point { x: F64(x), y: -150.0 }, 120.0))
    expect turns_green(RunState(course), course) == (longest_green(course) >= 6)
    lengths.add(longest_green(course))
  }

  expect [0, 5, 6].all(length => lengths.has(length))
}
