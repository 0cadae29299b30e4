import ./game { Game }
import ./offer { Offer }
import ./sign { Sign }

fn is_green(game: Game, steer: Steer) -> Bool {
  aim(game.run, steer, game.offer.course).landing == :safe
}

fn hold(edit game: Game, steer: Steer, ticks: Int) {
  for _ in 0..ticks { game.advance(Input { steer }, 0.0) }
}

// Plays by the page's advice and the color of the aim alone, jumping some ticks after it turns
// green.
fn follows_advice_to_a_win(offer: Offer, lateness: Int) -> Bool {
  var game = Game(Frozen.of(offer))
  while game.outcome() is none and game.ticks < 6000 {
    match game.situation() {
      :at_the_end => hold(edit game, :back, 90)
      :must_jump if is_green(game, :forward) => {
        hold(edit game, :forward, lateness)
        game.advance(Input { jumps: true }, 0.0)
      }
      :in_the_air => {
        way = [Steer.forward, Steer.still, Steer.back].first_where(steer => is_green(game, steer))
        hold(edit game, way else :forward, 6)
      }
      else => hold(edit game, :forward, 1)
    }
  }

  game.outcome() == :won
}

test "the first sign can be won by following the advice, even a fifth of a second late" {
  expect follows_advice_to_a_win(Offer.find(Sign("Golden Horse Motel"), "ghost"), each(0..=12))
}

test "a hop that comes down on the same bracket isn't green" {
  course = Course(Sign("motel"), [])
  jump = aim(Run(course), :forward, course)
  expect jump.path.last()?.y == -110.0 and jump.landing == :nowhere
}

// Plays the route as far as a letter, and goes back to the start of its tube.
fn at_start_of(place: Int, offer: Offer) -> Game {
  var game = Game(Frozen.of(offer))
  while game.run.spark.letter() != place { game.advance(offer.route[game.ticks], 0.0) }
  hold(edit game, :back, 240)
  game
}

test "a run-up from the first a of Hotel California turns the line green, as do three others" {
  (name, word, place) = each(
    ("Hotel California", "hello", 6),
    ("Starlite Motel", "stale", 3),
    ("Starlite Motel", "stall", 3),
    ("Holiday Inn", "lay", 1),
  )

  var game = at_start_of(place, Offer.find(Sign(name), word)), greens = 0
  while greens < 6 {
    hold(edit game, :forward, 1)
    expect game.situation() == :must_jump
    greens = if is_green(game, :forward) { greens + 1 } else { 0 }
  }
}
