// An Offer is a word that the page may offer. Only this file can make one.
import ./course { Course }
import ./fairness { shows_every_jump }
import ./route
import ./run { RunState, replay }
import ./sign { Sign }
import ./spark { Input }
import ./spelling { find_places, letters_of, picked_letters_survive, picks_out, survivors }
import ./times { Time }

pub type Refusal = empty | not_in_order | not_shorter | no_route

pub type Offer {
  pub readonly word: Text,
  pub readonly places: List<Int>,
  pub readonly course: Course,
  pub readonly route: List<Input>,
}
  // The word's letters are in the name, in order.
  claim picks_out(@places, letters_of(@word), @course.sign.characters())
  claim 0 < @places.size < @course.sign.letters.size
  // Those are the pink letters, which the player is told to jump over.
  claim @course.pink.size == @course.sign.letters.size
  claim every place, is_pink in @course.pink { is_pink == @places.has(place) }
  // So keeping the pink letters, and burning the blue, leaves the word.
  claim survivors(@course.sign.characters(), @course.pink) == letters_of(@word)
  // Playing the route burns every other letter, and ends at the star.
  claim finishes_with_just(@places, replay(@course, @route))
  // A game waits for its first move, so a route that began with a pause would never get going.
  claim @route.first() is some(input) and input != Input {}
  // The route is all running and jumping, and never uses the key to go back.
  claim every input in @route { not input.asks_to_go_back }
  // Wherever the route jumps, a run from the start of that rail turns the line green.
  claim shows_every_jump(@route, @course)

fn finishes_with_just(places: [Int], state: RunState) -> Bool {
  state.spark is :home
    and every place in 0..state.lit.size { state.lit[place] == places.has(place) }
}

pub fn Offer.find(sign: Sign, word: Str) -> Offer {
  claim if succeeds {
    result.word == word and result.course.sign.characters() == sign.characters()
  }

  // Each refusal that blames the word is given just when it's true.
  spec letters = letters_of(word)
  spec is_in_name = any way: List<Int> { picks_out(way, letters, sign.characters()) }
  claim (fails Refusal.not_in_order) == not is_in_name
  claim (fails Refusal.empty) == letters.is_empty()
  claim (fails Refusal.not_shorter) == (is_in_name and letters.size >= max(1, sign.letters.size))

  places = find_places(letters_of(word), sign.characters()) else fail Refusal.not_in_order
  if places.is_empty() { fail Refusal.empty }
  if places.size >= sign.letters.size { fail Refusal.not_shorter }

  var course = Course(sign, places)
  plan = route.plan(course) else fail Refusal.no_route
  course.brackets = plan.brackets
  if plan.inputs.first() == Input {} { fail Refusal.no_route }
  if plan.inputs.any(input => input.asks_to_go_back) { fail Refusal.no_route }
  if not finishes_with_just(places, replay(course, plan.inputs)) { fail Refusal.no_route }
  if not shows_every_jump(plan.inputs, course) { fail Refusal.no_route }
  proof picked_letters_survive(places, letters, sign.characters(), course.pink)
  Offer { word, places, course, route: plan.inputs }
}

// This leaves out the one that the spark starts on.
pub fn Offer.added_brackets(self) -> Int { @course.brackets.size - 1 }

pub fn Offer.route_time(self) -> Time { Time { beats: @route.size } }
