// A Recording is a win that can be watched or raced. Only this file can make one.
import ./game { Game }
import ./offer { Offer }
import ./tape { Tape, most_beats }

pub type Recording { pub readonly game: Game }
  claim @game.outcome() == :won
  claim @game.time().beats <= 5 * 60 * 60

pub fn Recording.of(game: Game) -> Recording? {
  claim (result is not none) == (game.outcome() == :won and game.time().beats <= 5 * 60 * 60)
  claim if result is some(kept) { identical(kept.game, game) }

  if game.outcome() == :won and game.time().beats <= most_beats { Recording { game } } else { none }
}

// The text has no time in it, and isn't trusted. Its moves are played by the game's own rules.
pub fn Recording.read(text: [u8], offer: Frozen<Offer>) -> Recording? {
  claim if result is some(kept) { identical(kept.game.offer, offer) }

  moves = (try Tape.read(text)).moves()
  var game = Game(offer)
  for move in moves { game.advance(move) }

  // A game ignores a pause or going back before its first move, and anything after its end.
  if game.tape.moves() == moves { Recording.of(game) } else { none }
}
