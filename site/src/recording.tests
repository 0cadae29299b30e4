import ./samples { go_back, mam_route_from_left_end, mam_run, moves_in, offer_of, played }
import ./spark { Input }
import ./tape { Move }

test "a recording has the time that its moves take, in slow motion too" {
  (text, time) = each((mam_run(510), "8.5"), (mam_run(480, slow_ticks: 120), "10.0"))
  game = Recording.read(text, offer_of("Mam", "a"))?.game else panic("it wasn't read")
  expect game.time().text() == time and game.state.lit == [false, true, false]
}

test "a win reads back as the very same game, wherever slow motion was on" (switches: List<Bool>) {
  offer = offer_of("Mam", "a")
  var game = Game(offer)
  for tick, input in offer.route {
    game.advance(Move { input, is_slow: switches.get(tick / 7) else false })
  }

  expect Recording.read(game.tape.text(), offer)?.game == game
}

test "a run that's cut short anywhere is refused" {
  (offer, text) = (offer_of("Mam", "a"), mam_run(510))
  for end in 0..text.size { expect Recording.read(text[..end], offer) is none }
}

test "a run is refused if it waits before its first move, or goes on after the star" {
  text = each("s1{mam_run(510)}", "{mam_run(510)}s1", "s18000")
  expect Recording.read(text, offer_of("Mam", "a")) is none
}

test "a run is refused if it goes back before its first move" {
  text = each("e1{mam_run(510)}", mam_run(510).replace("l1", "d1"))
  expect Recording.read(text, offer_of("Mam", "a")) is none
}

test "a win reads back as the very same game, whatever came before going back" (
  holds: List<(Move, u8)>,
) {
  offer = offer_of("Mam", "a")
  var game = Game(offer)
  game.advance(Move { input: Input { steer: :forward } })
  for (move, ticks) in holds {
    // Going back within a third of a second comes before the spark can land on a letter.
    for _ in 0..ticks % 20 { game.advance(move) }
    game.advance(Move { input: Input { steer: move.input.steer, asks_to_go_back: true } })
  }

  game.advance(Move { input: go_back })
  for move in moves_in(mam_route_from_left_end) { game.advance(move) }
  expect game.outcome() == :won and Recording.read(game.tape.text(), offer)?.game == game
}

test "a run that reaches the star with another word is refused" {
  offer = offer_of("Mam", "ma")
  expect Recording.read(mam_run(510), offer) is none
}

test "a win of five minutes is kept, and a longer one isn't" {
  (pause, is_kept) = each((0, true), (1, false))
  moves = moves_in(mam_run(18000))
  game = played(offer_of("Mam", "a"), moves[..1 + pause] + moves[1..])
  expect game.outcome() == :won and (Recording.of(game) is not none) == is_kept
}
