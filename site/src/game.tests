import ./jumps { Goal, find_jump }
import ./samples { as_moves, go_back, moves_in, offer_of, played }

test "the clock and the tape run from the first move until the star" {
  (is_slow, tick_beats) = each((false, 1), (true, 2))
  offer = offer_of("inn", "in")
  idle = List.filled(30, Input {})
  game = played(offer, as_moves(idle + offer.route + idle, is_slow: is_slow))
  expect game.outcome() == :won and game.left_to_burn() == 0
  expect game.tape.moves() == offer.route.map(input => Move { input, is_slow })
  expect game.time().beats == offer.route.size * tick_beats
}

test "going back does nothing before the first move, or along with it" (input: Input) {
  offer = offer_of("inn", "in")
  expect played(offer, as_moves([go_back, Input { ..input, asks_to_go_back: true }]))
    == played(offer, as_moves([Input { ..input, asks_to_go_back: false }]))
}

test "going back takes a tick on the clock, and leaves no trail" {
  (is_slow, time) = each((false, "0.850"), (true, "1.700"))
  run_on = Input { steer: :forward }
  inputs = List.filled(30, run_on) + [Input { jumps: each(false, true) }] + List.filled(19, run_on)
  game = played(offer_of("Mam", "a"), as_moves(inputs + [go_back], is_slow: is_slow))
  expect game.time().seconds().to_fixed(3) == time
  expect game.trail == List.filled(trail_ticks, Point { x: -290.0, y: -110.0 })
  expect game.went_back and not played(game.offer, as_moves(inputs + [go_back, run_on])).went_back
}

test "a spark that can't go back keeps its trail" {
  offer = offer_of("Mam", "a")
  inputs = offer.route[..120]
  game = played(offer, as_moves(inputs + [go_back]))
  expect game.state.spark is :flying(_) and game.state.lit == [false, true, true]
  expect game.trail == played(offer, as_moves(inputs + [Input {}])).trail and not game.went_back
}

// Its claim only covers the calls that return.
expect route_wins(offer_of("Golden Horse Motel", "go home"), true)

// Finds jumps from the start to each goal in turn.
fn hops(offer: Frozen<Offer>, goals: [Goal]) -> List<Move> {
  var moves = List<Move>()
  for goal in goals {
    moves += as_moves(
      find_jump(played(offer, moves).state, goal, offer.course) else panic("no jump")
    )
  }

  moves
}

const first = Goal.foothold(:letter(0))
const second = Goal.foothold(:letter(1))
const third = Goal.foothold(:letter(2))

test "the survivors are judged by what they spell" {
  (name, outcome) = each(("ee", Outcome.won), ("eo", Outcome.misspelled))
  offer = offer_of(name, "e")
  expect played(offer, hops(offer, [first])).situation() == :touched_pink
  expect played(offer, hops(offer, [first, :star])).outcome() == outcome
}

test "a fall after the last blue letter still spells the word" {
  offer = offer_of("o e", "e")
  expect played(offer, hops(offer, [first]) + moves_in("s30S121")).outcome() == :spelled_but_fell
}

test "the game knows when to run on, when to jump, and when a letter was missed" {
  offer = offer_of("lecx", "x")
  expect played(offer, []).situation() == :waiting
  expect played(offer, hops(offer, [first])).situation() == :running
  expect played(offer, hops(offer, [first, second, third])).situation() == :must_jump
  expect played(offer, hops(offer, [first, third])).situation() == :skipped_blue
}

test "a player who stops on the last blue letter of “steel” can still reach the star" {
  offer = offer_of("Starlite Motel", "steel")
  var game = Game(offer)
  while game.state.spark.letter() != 10 { game.advance(Move { input: offer.route[game.ticks] }) }
  for _ in 0..30 { game.advance(Move { input: Input {} }) }

  last_bracket = Goal.foothold(:bracket(offer.course.brackets.size - 1))
  expect [Goal.star, last_bracket].any(goal => {
    goal.x(offer.course) > game.trail[0].x and find_jump(game.state, goal, offer.course) is not none
  })
}
