// A run is one attempt at a course. This is the only code that can put a letter out.
import ./course { Course }
import ./spark { Input, Spark, at_the_start }

// This is how a run stands at one tick. A whole run that was won is a Recording.
pub type RunState { pub readonly spark: Spark, pub readonly lit: List<Bool> }
  // A dark letter never supports the spark.
  claim if @spark.letter() is some(place) { @lit.get(place) == true }

pub fn RunState.new(course: Course) -> RunState {
  claim result.lit.size == course.sign.letters.size
  claim every place in 0..result.lit.size { result.is_untouched(place) }

  RunState { spark: at_the_start, lit: List.filled(course.sign.letters.size, true) }
}

pub fn RunState.step(edit self, input: Input, course: Course) {
  claim @lit.size == old @lit.size
  claim identical(@spark, (old @spark).next(input, course, old @lit))

  // A letter goes dark when the spark leaves it, and at no other time.
  claim every place in 0..@lit.size {
    was_left = old @spark.letter() == place and @spark.letter() != place
    @lit[place] == ((old @lit)[place] and not was_left)
  }

  // Nothing takes a touch back, so a letter that's lit at the end was never landed on.
  claim every place in 0..@lit.size {
    if @is_untouched(place) { (old self).is_untouched(place) }
  }

  // Running along the tubes never costs a pink letter. Only a jump can.
  claim if old @spark is :riding(_)
      and @spark.letter() is some(place)
      and old @spark.letter() != place {
    course.pink.get(place) == false
  }

  // Going back never burns a letter, or lights one again.
  claim if input.asks_to_go_back { @lit == old @lit }

  // A stray key can't spoil a finished sign.
  claim if old @is_over() { identical(self, old self) }

  next = @spark.next(input, course, @lit)
  if @spark.letter() is some(left) and next.letter() != left { @lit[left] = false }
  @spark = next
}

// This is `step` in a form that a claim can use.
pub fn RunState.stepped(self, input: Input, course: Course) -> RunState {
  var state = copy self
  state.step(input, course)
  state
}

pub fn RunState.is_untouched(self, place: Int) -> Bool {
  @lit.get(place) == true and @spark.letter() != place
}

pub fn RunState.is_over(self) -> Bool { @spark is :home | :fallen(_) }

// Says whether the spark has gone past a blue letter that's still lit. In the air, that goes
// by where it took off.
pub fn RunState.has_skipped_blue(self, course: Course) -> Bool {
  spark = if @spark.last_ride() is some(ride) { Spark.riding(ride) } else { @spark }
  x = spark.position(course).x
  for place, letter in course.sign.letters {
    if not @lit[place] or course.pink[place] { continue }
    return if spark.letter() is some(own) { place < own } else { letter.tube.bounds.right < x }
  }

  false
}

// Plays a course from its start, with one input for each tick.
pub fn replay(course: Course, inputs: [Input]) -> RunState {
  var state = RunState(course)
  for input in inputs { state.step(input, course) }
  state
}
