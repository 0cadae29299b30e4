// A game is a run at an offered word, with its clock, and what to tell the player about it.
import ./offer { Offer }
import ./point { Point }
import ./postcard { Postcard }
import ./run { RunState, replay }
import ./spark { Input }
import ./spelling { letters_of, survivors }
import ./stride { take_stride }
import ./tape { Move, Tape }
import ./times { Time, beats_per_tick }
import ./course { Course }

const trail_ticks = 18

pub type Outcome = won | spelled_but_fell | misspelled | fell

pub type Situation =
  | waiting
  | running
  | must_jump
  | at_the_end
  | in_the_air
  | touched_pink
  | skipped_blue

// The trail has the spark's latest positions, with the newest first. `went_back` says whether the
// latest tick took the spark back for a run-up.
pub type Game {
  pub readonly offer: Frozen<Offer>,
  pub readonly state: RunState,
  pub readonly ticks: Size = 0,
  pub readonly trail: List<Point>,
  pub readonly went_back: Bool = false,
  pub readonly tape: Tape = Tape(),
}
  claim @state.lit.size == @offer.course.sign.letters.size
  // Its clock shows the time that the moves on its tape took, in whole sixtieths of a second.
  claim @time().beats == @tape.contents().sum(move => if move.is_slow { 2 } else { 1 })
  // Whatever is done to a game, it keeps its offer, and takes one step at most, which is taped.
  claim every method {
    identical(@offer, old @offer)
      and ((identical(@state, old @state) and identical(@tape, old @tape)) or any move: Move {
        identical(@state, (old @state).stepped(move.input, @offer.course))
          and @tape.contents() == old @tape.contents() + [move]
      })
  }

pub fn Game.new(offer: Frozen<Offer>) -> Game {
  claim identical(result.offer, offer) and identical(result.state, RunState(offer.course))
  claim result.ticks == 0 and result.time().beats == 0 and result.tape.contents().is_empty()

  state = RunState(offer.course)
  Game { offer, trail: List.filled(trail_ticks, state.spark.position(offer.course)), state }
}

// Plays one tick. The clock and the tape start with the first move.
pub fn Game.advance(edit self, move: Move) {
  // Nothing happens before the first move or after the end. In between, no input is skipped.
  spec is_waiting = old @ticks == 0 and move.input.steer == :still and not move.input.jumps
  spec first_input = Input { steer: move.input.steer, jumps: move.input.jumps }
  spec counted = if old @ticks == 0 {
    Move { input: first_input, is_slow: move.is_slow }
  } else {
    move
  }

  claim if is_waiting or old @state.is_over() {
    identical(self, old self)
  } else {
    identical(@state, (old @state).stepped(counted.input, @offer.course))
      and @ticks == old @ticks + 1
      and @tape.contents() == old @tape.contents() + [counted]
      and @time().beats == old @time().beats + beats_per_tick(move.is_slow)
  }

  // No move, not even going back, takes time off the clock.
  claim @time().beats >= old @time().beats

  input = @accepted(move.input) else return
  stride = take_stride(edit @state, @trail[0], input, @offer.course)
  @ticks += 1
  @tape.add(Move { ..move, input })
  @went_back = stride.went_back
  if @went_back { @trail.fill(stride.from) }
  @trail.insert(0, stride.to)
  @trail.truncate(trail_ticks)
}

// Returns as much of an input as counts. A game waits for its first move, which can't go back.
fn Game.accepted(self, input: Input) -> Input? {
  if @state.is_over() { return none }
  if @ticks > 0 { return input }
  first = Input { ..input, asks_to_go_back: false }
  if first == Input {} { none } else { first }
}

pub fn Game.time(self) -> Time { @tape.time }

// Returns the input that the page plays next, when it's showing the way.
pub fn Game.next_in_route(self) -> Input? { @offer.route.get(@ticks) }

pub fn Game.reading(self) -> Text { @offer.course.sign.reading(@state.lit) }

pub fn Game.postcard(self) -> Postcard { Postcard(@offer.course.sign, @state.lit, @offer.word) }

// What counts is what the survivors spell, so a twin of a pink letter can stand in for it.
pub fn Game.outcome(self) -> Outcome? {
  claim (result is none) == not @state.is_over()
  claim (result == :won) == (@state.spark is :home and @reading().bytes == letters_of(@offer.word))
  claim (result is some(:won | :spelled_but_fell))
    == (@state.is_over()
      and survivors(@offer.course.sign.characters(), @state.lit) == letters_of(@offer.word))

  // A player who did as the colors said is never told that they lost.
  claim if @state.spark is :home and @state.lit == @offer.course.pink { result == :won }

  if not @state.is_over() { return none }
  outcome_of(@reading().bytes == letters_of(@offer.word), @state.spark is :home)
}

table outcome_of(is_spelled: Bool, is_home: Bool) -> Outcome {
  true  | true  => :won
  true  | false => :spelled_but_fell
  false | true  => :misspelled
  false | false => :fell
}

pub fn Game.left_to_burn(self) -> Int {
  var count = 0
  for place, is_lit in @state.lit {
    if is_lit and not @offer.course.pink[place] { count += 1 }
  }

  count
}

pub fn Game.situation(self) -> Situation {
  course = @offer.course
  if @ticks == 0 { return :waiting }
  if not @offer.places.all(place => @state.is_untouched(place)) { return :touched_pink }
  :riding(ride) = @state.spark else return :in_the_air
  if @state.has_skipped_blue(course) { return :skipped_blue }
  if ride.foothold is :letter(place) and course.can_arc(place, place + 1, @state.lit) {
    return :running
  }

  if ride.along == course.rail(ride.foothold).length() { :at_the_end } else { :must_jump }
}

// Plays an offer's route as "Show me" does. It never stalls or runs out, and ends in a win.
pub fn route_wins(offer: Frozen<Offer>, is_slow: Bool) -> Bool {
  claim result

  var game = Game(offer)
  for tick in 0..offer.route.size {
    invariant identical(game.offer, offer)
    invariant identical(game.state, replay.given(offer.course, offer.route).after(tick).state)
    invariant game.state.is_over() or game.ticks == tick

    if game.state.is_over() { continue }
    game.advance(Move { input: game.next_in_route() else return false, is_slow })
  }

  game.outcome() == :won
}
