import random
import ./aim { aim }
import ./dictionary { hidden_words }
import ./jumps { Goal }
import ./rail { reach }
import ./samples { characters }
import ./spark { air_drag }

expect Offer.find(Sign("motel"), "") fails Refusal.empty
expect Offer.find(Sign("motel"), "let") fails Refusal.not_in_order
expect Offer.find(Sign("motel"), "mo tel") fails Refusal.not_shorter

// Plays the route, and lists the letters that the spark was on, in order.
fn letters_visited(offer: Offer) -> Text {
  var state = RunState(offer.course), visited = ""
  for input in offer.route {
    before = state.spark.letter()
    state.step(input, offer.course)
    if state.spark.letter() is some(place) and place != before {
      visited.push_char(Char(offer.course.sign.letters[place].character))
    }
  }

  visited
}

// Returns none for a spark that's in the air or has fallen.
fn resting_place(state: RunState) -> Goal? {
  match state.spark {
    :riding(ride) => :foothold(ride.foothold)
    :home => :star
    else => none
  }
}

// Jumps, and lets go of the arrow once the spark would drift the rest of the way.
fn jumped_toward(goal: Goal, takeoff: RunState, course: Course) -> RunState {
  var state = takeoff.stepped(Input { jumps: true }, course)
  while state.spark is :flying(flight) {
    is_short = flight.position.x + flight.velocity.x / air_drag < goal.x(course)
    state.step(Input { steer: if is_short { :forward } else { :still } }, course)
  }

  state
}

fn lands_on(goal: Goal, takeoff: RunState, course: Course) -> Bool {
  takeoff.spark is :riding(_) and resting_place(jumped_toward(goal, takeoff, course)) == goal
}

// Tries each jump up to five ticks early and late. The search does that too, but before it has
// added the later brackets, which could be in the way.
fn forgives_bad_timing(offer: Offer) -> Bool {
  var moments: List<RunState> = [RunState(offer.course)]
  for tick, input in offer.route { moments.push(moments[tick].stepped(input, offer.course)) }

  for tick, input in offer.route {
    if not input.jumps { continue }
    goal = moments[tick + 1..].filter_map(resting_place)[0]
    var takeoff = copy moments.get(tick - 5) else return false
    for moment in tick - 5..=tick + 5 {
      if not lands_on(goal, takeoff, offer.course) { return false }
      takeoff.step(Input { steer: offer.route[min(moment, tick - 1)].steer }, offer.course)
    }
  }

  true
}

// Lists the footholds that the route goes on to, and then the star.
fn stops(offer: Offer) -> List<Goal> {
  var state = RunState(offer.course), goals = List<Goal>()
  for input in offer.route {
    before = resting_place(state)
    state.step(input, offer.course)
    if resting_place(state) is some(goal) and goal != before { goals.push(goal) }
  }

  goals
}

// Goes back to the start of the rail, stops there, and runs at the goal. If that takes a jump, it
// has to work at 11 ticks in a row, and `timing` says which of those to take.
fn from_a_stand(start: RunState, goal: Goal, timing: Int, course: Course) -> RunState? {
  var state = copy start, takeoffs = List<RunState>()
  while state.spark is :riding(ride) and (ride.along > 0.0 or ride.speed != 0.0) {
    state.step(Input { steer: if ride.along > 0.0 { :back } else { :still } }, course)
  }

  for _ in 0..300 {
    if resting_place(state) == goal { return state }
    if lands_on(goal, state, course) { takeoffs.push(state) } else { takeoffs.clear() }
    if takeoffs.size == 11 { return jumped_toward(goal, takeoffs[timing], course) }
    state.step(Input { steer: :forward }, course)
  }

  none
}

// Plays the whole course as someone who stops on every foothold, and mistimes every jump.
fn forgives_pauses(offer: Offer) -> Bool {
  var state = RunState(offer.course)
  for count, goal in stops(offer) {
    state = from_a_stand(state, goal, count % 2 * 10, offer.course) else return false
  }

  state.spark is :home and state.lit == offer.course.pink
}

// Goes all the way back and holds the arrow, to see six green ticks together before the rail's end.
fn sees_green(start: RunState, course: Course) -> Bool {
  var state = copy start, greens = 0
  while state.spark is :riding(ride) and ride.along > 0.0 {
    state.step(Input { steer: :back }, course)
  }

  while state.spark is :riding(ride) and ride.along < course.rail(ride.foothold).length() {
    greens = if aim(state, :forward, course).landing == :safe { greens + 1 } else { 0 }
    if greens == 6 { return true }
    state.step(Input { steer: :forward }, course)
  }

  false
}

fn sees_every_jump(offer: Offer) -> Bool {
  var state = RunState(offer.course)
  for input in offer.route {
    if input.jumps and not sees_green(state, offer.course) { return false }
    state.step(input, offer.course)
  }

  true
}

fn has_fair_route(name: Str, word: Str) -> Bool {
  offer = Offer.find(Sign(name), word) catch _ { return false }
  forgives_bad_timing(offer)
    and forgives_pauses(offer)
    and sees_every_jump(offer)
    and has_clear_brackets(offer.course)
}

// A spark on a bracket isn't looking for tubes, so it would run through one that was in its way.
fn has_clear_brackets(course: Course) -> Bool {
  course.brackets.all(bracket => {
    course.sign.letters.all(
      letter => not bracket.points.any(point => letter.tube.is_within(reach, point))
    )
  })
}

test "a route lands on every blue letter, and on no other" {
  offer = Offer.find(Sign("Golden Horse Motel"), "ghost")
  expect letters_visited(offer) == "oldenremoel"
  expect offer.course.sign.reading(replay(offer.course, offer.route).lit) == "ghost"
}

test "brackets are added only where a jump won't do" {
  expect Offer.find(Sign("lel"), "e").added_brackets() == 0
  expect Offer.find(Sign("ammma"), "mmm").added_brackets() == 2
}

test "no bracket runs into a letter" {
  course = Offer.find(Sign("a hill fort kills"), "hill fort kill").course
  expect course.brackets.size > 3
  for bracket in course.brackets {
    for letter in course.sign.letters {
      expect not bracket.points.any(point => letter.tube.is_within(10.0, point))
    }
  }
}

// The last bracket here once ended within reach of the pink 8.
expect has_fair_route("z2 38xg16ykj6", "z238xg")

test "the best words in real names all have routes" {
  set_time_limit(120s)
  name = each("starlite motel", "blue swallow motel", "sleepy hollow lodge", "bob's route 66 inn")
  expect hidden_words(name)[..8].filter(word => not has_fair_route(name, word)) == []
}

test "every character can be jumped from, over and onto" {
  set_time_limit(120s)
  var stuck = List<Text>()
  for c in characters.chars {
    for (name, word) in [("{c}le", "l"), ("e{c}o", "{c}"), ("ol{c}", "l"), ("{c} {c}", "{c}")] {
      if not has_fair_route(name, word) { stuck.push(name) }
    }
  }

  expect stuck == []
}

test "there's room to drop onto an apostrophe beside a pink 7" {
  (name, word) = each(("aa 7's", "aa7"), ("bm7's", "m7s"), ("y8dwjw4sb7'9", "8jwsb79"))
  expect has_fair_route(name, word)
}

test "there's room to drop onto an apostrophe beside a pink d" {
  (name, word) = each(("'d'", "'d"), ("rn653d' 9jy", "rn653d"))
  expect has_fair_route(name, word)
}

// A neighbor that overhangs a letter is in the way only from some takeoffs, so this tries several.
test "every character can be landed on after every pink one" {
  set_time_limit(120s)
  approach = each("'", "l", "53")
  var stuck = List<Text>()
  for pink in characters.chars {
    for blue in characters.chars {
      name = "{approach}{pink}{blue}"
      if not has_fair_route(name, "{approach}{pink}") { stuck.push(name) }
    }
  }

  expect stuck == []
}

test "the longest sign can keep all but one of its letters" {
  set_time_limit(120s)
  letter = each("m", "l")
  expect has_fair_route(letter.repeat(24), letter.repeat(23))
}

test "any letters of any name can be kept" {
  set_time_limit(480s)
  var dice = random.new(66), stuck = List<(Text, Text)>()
  for _ in 0..1500 {
    var name = "", word = ""
    for _ in 0..12 {
      character = Char(characters[dice.below(characters.size)])
      name.add(if dice.below(6) == 0 { " {character}" } else { "{character}" })
      if dice.below(2) == 0 { word.push_char(character) }
    }

    if 0 < word.size < 12 and not has_fair_route(name, word) { stuck.push((name, word)) }
  }

  expect stuck == []
}
