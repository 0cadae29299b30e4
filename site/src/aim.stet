// Works out where a jump is going, so that the player can see it.
import ./course { Course }
import ./jumps { Goal }
import ./point { Point }
import ./rail { reach }
import ./run { RunState }
import ./spark { Input, Spark, Steer }

// The style is the landing's name in scene.css, where it's green, amber, red or gray.
pub table Landing | style: Str {
  safe            | "safe"
  too_far         | "too_far"
  on_pink         | "on_needed"
  nowhere         | "nowhere"
}

// The path begins at the spark, and has a point for each tick. If the arrow has to be let go on the
// way, `let_go_after` is the number of ticks for which it's still held.
pub data Aim { path: List<Point>, landing: Landing, let_go_after: Int? }

// What the player has to do now, to follow a green line.
pub type Cue = jump | jump_and_let_go | carry_on | hold_until_mark | let_go

pub fn Aim.cue(self, spark: Spark) -> Cue? {
  claim (result is none) == (@landing != :safe)
  claim (result is some(:jump | :jump_and_let_go)) == (@landing == :safe and spark is :riding(_))

  if @landing == :safe { cue_for(spark is :riding(_), @let_go_after) } else { none }
}

table cue_for(is_riding: Bool, let_go_after: Int?) -> Cue {
  true  | none    => :jump
  true  | some(_) => :jump_and_let_go
  false | none    => :carry_on
  false | some(0) => :let_go
  false | some(_) => :hold_until_mark
}

// Follows the spark if it jumps now, or flies on, and is steered the same way until it comes down.
// If holding forward would overshoot, and letting go in time would land well, it follows that.
pub fn aim(from: RunState, steer: Steer, course: Course) -> Aim {
  // A jump that's steered as the line shows comes down where the line ends.
  spec end = flown(from, steer, result.let_go_after, result.path.size - 1, course)
  claim end.spark is not :flying(_)
  claim result.path.last() is some(mark) and identical(mark, end.spark.position(course))

  // On green, it doesn't fall or land on a pink letter. No other line asks to let go.
  claim if result.landing == :safe {
    end.spark is not :fallen(_)
      and if end.spark.letter() is some(place) { course.pink.get(place) == false }
  } else {
    result.let_go_after is none
  }

  // A line that ends on the rail that was jumped from is gray, in the air as at takeoff.
  claim if end.spark is :riding(reached) and from.spark.last_ride()?.foothold == reached.foothold {
    result.landing == :nowhere
  }

  held = follow(from, steer, none, course)

  // This doesn't go by the color. Letting go is a cure for overshooting, so a hop that merely gets
  // nowhere isn't worth the search, and stays gray.
  if steer != :forward or overshoot_of(held.end, course) is none { return held.aim(from, course) }

  for goal in next_goals(from, course) {
    let_go_after = held.sparks.find_where(
      spark => spark is :flying(flight) and not goal.is_beyond_drift(flight, course)
    ) else continue
    dropped = follow(from, steer, let_go_after, course)
    if not goal.is_met(dropped.end.spark) { continue }
    line = dropped.aim(from, course)
    if line.landing == :safe { return line }
  }

  held.aim(from, course)
}

// Jumps, holds the arrow until it's time to let go, and returns the state after some ticks.
spec fn flown(
  from: RunState,
  steer: Steer,
  let_go_after: Int?,
  ticks: Int,
  course: Course,
) -> RunState {
  if ticks <= 0 { return from }
  way = if let_go_after is some(held) and ticks > held { Steer.still } else { steer }
  earlier = flown(from, steer, let_go_after, ticks - 1, course)
  earlier.stepped(Input { steer: way, jumps: ticks == 1 }, course)
}

// The sparks begin with the one that's followed, and then there's one for each tick.
type Trial { sparks: List<Spark>, end: RunState, let_go_after: Int? }

fn follow(from: RunState, steer: Steer, let_go_after: Int?, course: Course) -> Trial {
  var state = copy from, sparks: List<Spark> = [from.spark]
  loop {
    invariant identical(state, flown(from, steer, let_go_after, sparks.size - 1, course))

    is_let_go = let_go_after is some(held) and sparks.size > held
    state.step(
      Input { steer: if is_let_go { :still } else { steer }, jumps: sparks.size == 1 },
      course,
    )
    sparks.push(state.spark)
    if state.spark is not :flying(_) { return Trial { sparks, end: state, let_go_after } }
  }
}

fn Trial.aim(self, from: RunState, course: Course) -> Aim {
  Aim {
    path: @sparks.map(spark => spark.position(course)),
    landing: landing_for(gets_nowhere(from, @end, course), overshoot_of(@end, course)),
    let_go_after: @let_go_after,
  }
}

// Lists the next letter to burn, or else the star, and the brackets before it. They go from right
// to left, so that a line keeps its goal while the spark flies past the nearer ones.
fn next_goals(state: RunState, course: Course) -> List<Goal> {
  var next = Goal.star
  for place, is_pink in reverse course.pink {
    if state.is_untouched(place) and not is_pink { next = :foothold(:letter(place)) }
  }

  var on_the_way = List<Goal>()
  for place, bracket in course.brackets {
    is_passed = bracket.bounds.right + reach < state.spark.position(course).x
    if not is_passed and bracket.bounds.center().x < next.x(course) {
      on_the_way.push(:foothold(:bracket(place)))
    }
  }

  [next] + on_the_way.sorted_by(bracket => -bracket.x(course))
}

// This is the only place that decides a line's color.
table landing_for(is_wasted: Bool, overshoot: Overshoot?) -> Landing {
  true  | _                => :nowhere
  false | some(:fall)      => :nowhere
  false | some(:on_pink)   => :on_pink
  false | some(:past_blue) => :too_far
  false | none             => :safe
}

// A jump back onto the same bracket gets nowhere, just as a fall does. So does one onto an earlier
// bracket, unless there's a blue letter to go back for. In the air, it's judged as at takeoff.
fn gets_nowhere(from: RunState, to: RunState, course: Course) -> Bool {
  (some(before), :riding(after)) = (from.spark.last_ride(), to.spark) else return false
  is_earlier = course.middle(after.foothold) < course.middle(before.foothold)
  before.foothold == after.foothold
    or (after.foothold is :bracket(_) and is_earlier and not from.has_skipped_blue(course))
}

// These are the ways in which holding the arrow for too long can end.
type Overshoot = fall | on_pink | past_blue

fn overshoot_of(end: RunState, course: Course) -> Overshoot? {
  if end.spark is :fallen(_) { return :fall }
  if end.spark.letter() is some(place) and course.pink[place] { return :on_pink }
  if end.has_skipped_blue(course) { :past_blue } else { none }
}
