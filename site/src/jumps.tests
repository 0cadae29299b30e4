import ./run { replay }
import ./sign { Sign }

fn to_first_letter(course: Course) -> List<Input> {
  find_jump(RunState(course), :foothold(:letter(0)), course) else panic("no first jump")
}

test "a jump that's found clears a letter in the air" {
  course = Course(Sign("lea"), [1])
  opening = to_first_letter(course)
  jump = find_jump(replay(course, opening), :foothold(:letter(2)), course) else panic("no jump")
  landed = replay(course, opening + jump)
  expect landed.spark.letter() == 2 and landed.lit == [false, true, true]
}

test "no jump clears four wide letters" {
  course = Course(Sign("ammmma"), [1, 2, 3, 4])
  expect find_jump(replay(course, to_first_letter(course)), :foothold(:letter(5)), course) is none
}

test "an arc reaches the next letter of a word, but not the next word" {
  (name, is_found) = each(("on", true), ("o n", false))
  course = Course(Sign(name), [])
  arc = find_arc(replay(course, to_first_letter(course)), :foothold(:letter(1)), course)
  expect (arc is not none) == is_found
}

test "a jump that's found still works five ticks early or late" {
  course = Course(Sign("go"), [0])
  goal = Goal.foothold(:letter(1))
  inputs = find_jump(RunState(course), goal, course) else panic("no jump")
  takeoff = inputs.find_where(input => input.jumps) else panic("no takeoff")
  mistimed = replay(course, holding(:forward, takeoff + each(-5..=5)))
  expect fly(mistimed, goal, course) is not none
}
