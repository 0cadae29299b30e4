// Signs, runs and links that several files of tests use, and ways to play them with no page.
import ./game { Game }
import ./offer { Offer }
import ./sign { Sign }
import ./spark { Input }
import ./tape { Move, Tape }

// These are all that a sign can have.
pub const characters = "abcdefghijklmnopqrstuvwxyz0123456789&'"

pub const go_back = Input { asks_to_go_back: true }

pub fn offer_of(name: Str, word: Str) -> Frozen<Offer> { Frozen.of(Offer.find(Sign(name), word)) }

pub fn as_moves(inputs: [Input], is_slow: Bool = false) -> List<Move> {
  inputs.map(input => Move { input, is_slow })
}

// Reads a run that's written as in a link.
pub fn moves_in(run: Str) -> List<Move> { Tape.read(run)?.moves() else panic("that isn't a tape") }

pub fn played(offer: Frozen<Offer>, moves: [Move]) -> Game {
  var game = Game(offer)
  for move in moves { game.advance(move) }
  game
}

// Most tests play "a" on "Mam". This is the query of its link, with no run.
pub const mam_picture = "name=mam&lit=010&says=a"

pub fn mam_with(run: Str) -> Text { "{mam_picture}&run={run}" }

// This is the page's own route, which takes 225 ticks.
pub const mam_route = "r30R76R66R53"

// Going back leaves the spark at the first bracket's left end, from where it takes a tick more.
pub const mam_route_from_left_end = "r31R76R66R53"

// Returns a win of any length, which taps ←, waits, and then takes the route.
pub fn mam_run(ticks: Int, slow_ticks: Int = 0) -> Text {
  slow_wait = if slow_ticks == 0 { "" } else { "b{slow_ticks}" }
  "l1{slow_wait}s{ticks - slow_ticks - 226}{mam_route}"
}

pub fn mam_query(ticks: Int, slow_ticks: Int = 0) -> Text {
  mam_with(mam_run(ticks, slow_ticks: slow_ticks))
}

// This jumps from the first bracket, goes back at tick 51, waits, and wins in 10 seconds.
pub const going_back_run = "r30R20e324{mam_route_from_left_end}"

// This wins "m" on "Mam". It burns the pink m and the a, and jumps over the blue m, in 4.3 seconds.
pub const stand_in_query = "name=mam&lit=001&says=m&run=r49R47s15r83R62"
