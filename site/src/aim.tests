import random
import ./course { bracket }
import ./dictionary { hidden_words }
import ./game { Game }
import ./jumps { find_jump }
import ./offer { Offer }
import ./run { replay }
import ./samples { offer_of }
import ./sign { Sign }
import ./tape { Move }

fn is_green(game: Game, steer: Steer) -> Bool {
  aim(game.state, steer, game.offer.course).landing == :safe
}

fn cue(game: Game, steer: Steer) -> Cue? {
  aim(game.state, steer, game.offer.course).cue(game.state.spark)
}

fn hold(edit game: Game, steer: Steer, ticks: Int) {
  for _ in 0..ticks { game.advance(Move { input: Input { steer } }) }
}

fn stays_green(game: Game, ticks: Int) -> Bool {
  var later = copy game
  for _ in 0..ticks {
    if not is_green(later, :forward) { return false }
    hold(edit later, :forward, 1)
  }

  true
}

// Plays by the page's advice and the color of the aim alone, jumping some ticks after it turns
// green. It waits for a green that will last for `green_ticks`, and so has to see ahead if that's
// over 1.
fn follows_advice_to_a_win(offer: Offer, lateness: Int, green_ticks: Int) -> Bool {
  var game = Game(Frozen.of(offer))
  while game.outcome() is none and game.ticks < 6000 {
    match game.situation() {
      :at_the_end => hold(edit game, :back, 90)
      :must_jump if stays_green(game, green_ticks) => {
        hold(edit game, :forward, lateness)
        game.advance(Move { input: Input { jumps: true } })
      }
      :in_the_air => {
        ways = [Steer.forward, Steer.still, Steer.back]
        way = ways.first_where(steer => cue(game, steer) == :carry_on)
        hold(edit game, way else :forward, 6)
      }
      else => hold(edit game, :forward, 1)
    }
  }

  game.outcome() == :won
}

test "the first sign can be won by jumping on a steady green, even a fifth of a second late" {
  ghost = Offer.find(Sign("Golden Horse Motel"), "ghost")
  expect follows_advice_to_a_win(ghost, each(0..=12), 6)
}

// Two ticks late, this player meets the brief green on the r, and jumps once it has turned red.
test "the first sign can be won by jumping on any green, unless that's exactly two ticks late" {
  ghost = Offer.find(Sign("Golden Horse Motel"), "ghost")
  lateness = each(0..=12)
  expect follows_advice_to_a_win(ghost, lateness, 1) == (lateness != 2)
}

test "a hop that comes down on the same bracket isn't green" {
  course = Course(Sign("motel"), [])
  jump = aim(RunState(course), :forward, course)
  expect jump.path.last()?.y == -110.0 and jump.landing == :nowhere
}

// Jumps, and lets go when it's told to. Returns the spark's position at each tick.
fn jump_as_shown(edit game: Game, first_steer: Steer) -> List<Point> {
  var steer = first_steer, flown: List<Point> = [game.trail[0]]
  loop {
    if cue(game, steer) == :let_go { steer = :still }
    game.advance(Move { input: Input { steer, jumps: flown.size == 1 } })
    flown.push(game.trail[0])
    if game.state.spark is not :flying(_) { return flown }
  }
}

// Plays the route as far as a letter, and goes back to the start of its tube.
fn at_start_of(place: Int, offer: Offer) -> Game {
  var game = Game(Frozen.of(offer))
  while game.state.spark.letter() != place { game.advance(Move { input: offer.route[game.ticks] }) }
  hold(edit game, :back, 240)
  game
}

test "a run-up from the first a of Hotel California turns the line green, as do three others" {
  (name, word, place) = each(
    ("Hotel California", "hello", 6),
    ("Starlite Motel", "stale", 3),
    ("Starlite Motel", "stall", 3),
    ("Holiday Inn", "lay", 1),
  )

  var game = at_start_of(place, Offer.find(Sign(name), word)), greens = 0
  while greens < 6 {
    hold(edit game, :forward, 1)
    expect game.situation() == :must_jump
    greens = if is_green(game, :forward) { greens + 1 } else { 0 }
    if greens == 0 { continue }

    var landed = copy game
    _ = jump_as_shown(edit landed, :forward)
    expect landed.situation() is :running | :must_jump | :at_the_end
    expect landed.left_to_burn() == game.left_to_burn() - 1
  }
}

test "wherever a player wanders, a jump on green that's steered as shown follows the line" {
  set_time_limit(120s)
  (name, word) = each(
    ("Hotel California", "hello"),
    ("Bob's Route 66 Inn", "boron"),
    ("A Hill Fort Kills", "hill fort ill"),
    ("Lost Dunes Motel", "lotus"),
  )

  offer = offer_of(name, word)
  var dice = random.new(7), drops = 0
  for _ in 0..2 {
    var on_route = Game(offer)
    for input in offer.route {
      var game = copy on_route
      hold(edit game, Steer.all[dice.below(3)], dice.below(30))
      hold(edit game, Steer.all[dice.below(3)], dice.below(30))
      on_route.advance(Move { input })
      for steer in Steer.all {
        line = aim(game.state, steer, offer.course)
        expect line.let_go_after is none or line.landing == :safe
        if line.landing != :safe or game.state.is_over() { continue }
        var landed = copy game
        expect jump_as_shown(edit landed, steer) == line.path
        if line.let_go_after is not none { drops += 1 }
      }
    }
  }

  expect drops > 20
}

// Does just what it's told at each tick, even on its way back. It jumps once it has been told to
// for more than `lateness` ticks together.
fn obeys_to_a_win(offer: Offer, lateness: Int) -> Bool {
  var game = Game(Frozen.of(offer)), steer = Steer.forward, greens = 0
  while game.outcome() is none and game.ticks < 6000 {
    greens = if game.situation() != :running and is_green(game, steer) { greens + 1 } else { 0 }
    if greens > lateness {
      _ = jump_as_shown(edit game, steer)
      steer = :forward
      greens = 0
      continue
    }

    if greens == 0 and game.situation() == :at_the_end { steer = :back }
    if game.state.spark is :riding(ride) and ride.along == 0.0 { steer = :forward }
    hold(edit game, steer, 1)
  }

  game.outcome() == :won
}

test "a player who jumps whenever they're told to wins each of a real name's words" {
  set_time_limit(240s)
  name = each("lost dunes motel", "sleepy hollow lodge", "hotel california", "starlite motel")
  lost = hidden_words(name)[..8].filter(word => {
    offer = Offer.find(Sign(name), word)
    not obeys_to_a_win(offer, 0) or not obeys_to_a_win(offer, 5)
  })

  expect lost == []
}

type Verdict = fall | same_rail | back_for_nothing | back_for_a_letter | onward

// Judges a jump by README.md's words, from where it began and where it ends.
fn verdict_on(takeoff: RunState, end: RunState, course: Course) -> Verdict {
  if end.spark is :fallen(_) { return :fall }
  (:riding(left), :riding(reached)) = (takeoff.spark, end.spark) else return :onward
  if reached.foothold == left.foothold { return :same_rail }

  x = takeoff.spark.position(course).x
  is_earlier = reached.foothold is :bracket(place)
    and course.brackets[place].bounds.center().x < Goal.foothold(left.foothold).x(course)
  is_blue_behind = any place, letter in course.sign.letters {
    is_behind = if takeoff.spark.letter() is some(own) {
      place < own
    } else {
      letter.tube.bounds.right < x
    }

    is_behind and takeoff.lit[place] and not course.pink[place]
  }

  if not is_earlier {
    :onward
  } else if is_blue_behind {
    :back_for_a_letter
  } else {
    :back_for_nothing
  }
}

fn end_of(line: Aim, from: RunState, steer: Steer, course: Course) -> RunState {
  var state = copy from
  for tick in 0..line.path.size - 1 {
    is_held = tick < (line.let_go_after else line.path.size)
    state.step(Input { steer: if is_held { steer } else { :still }, jumps: tick == 0 }, course)
  }

  state
}

test "however a jump is steered, its line is gray just when that landing would be at takeoff" {
  set_time_limit(120s)
  var dice = random.new(5), seen = Set<Verdict>()
  for (name, word) in [("Mam", "a"), ("Mam Inn", "ai"), ("Golden Horse Motel", "ghost")] {
    offer = Offer.find(Sign(name), word)
    for trial in 0..80 {
      // If the first pink letter is made blue, the route leaves one behind to go back for.
      var course = copy offer.course
      if trial % 2 == 0 { course.pink[offer.places[0]] = false }

      var state = replay(course, offer.route[..dice.below(offer.route.size)])
      for _ in 0..3 {
        run_up = Input { steer: Steer.all[dice.below(3)] }
        for _ in 0..dice.below(60) { state.step(run_up, course) }
        if state.spark is not :riding(_) { break }
        takeoff = copy state
        loop {
          steer = Steer.all[dice.below(3)]
          line = aim(state, steer, course)
          verdict = verdict_on(takeoff, end_of(line, state, steer, course), course)
          expect (line.landing == :nowhere) == (verdict is :fall | :same_rail | :back_for_nothing)
          if state.spark is :flying(_) { seen.add(verdict) }

          state.step(Input { steer, jumps: true }, course)
          for _ in 0..dice.below(20) {
            if state.spark is :flying(_) { state.step(Input { steer }, course) }
          }

          if state.spark is not :flying(_) { break }
        }
      }
    }
  }

  expect Verdict.all.filter(verdict => not seen.has(verdict)) == []
}

test "a jump back for a blue letter stays green, even once the spark has flown over that letter" {
  var course = Course(Sign("i"), [])
  course.brackets.push(bracket(Point { x: 130.0, y: -230.0 }, 120.0))
  over_the_i = find_jump(RunState(course), :foothold(:bracket(1)), course) else panic("no jump")
  var state = replay(course, over_the_i)
  for _ in 0..15 { state.step(Input { steer: :back }, course) }
  loop {
    expect aim(state, :back, course).landing == :safe
    state.step(Input { steer: :back, jumps: true }, course)
    if state.spark is not :flying(_) { break }
  }

  expect Goal.foothold(:bracket(0)).is_met(state.spark) and state.lit == [true]
}
