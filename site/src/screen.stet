// Says which screen is up, and which sign the scene has on it.
import ./course { Course }
import ./game { Game, Outcome }
import ./last_sign
import ./link { Link }
import ./menu
import ./play
import ./sharing
import ./won_sign { WonSign }

// "Show me", watching and racing are all games, so they're on the playing screen.
pub type Screen =
  | menu
  | playing(Game)
  | result(Game, Outcome)
  | friends_sign(Link)
  | last_sign(WonSign)

// A friend's link stays in the address while its run is watched.
pub live current: Screen = if not play.is_watching and sharing.received is some(link) {
  :friends_sign(link)
} else if last_sign.shown is some(won) {
  :last_sign(won)
} else if play.game is some(game) {
  if game.outcome() is some(outcome) { :result(game, outcome) } else { :playing(game) }
} else {
  :menu
}

pub live course: Course = match @current {
  :menu => menu.chosen?.course else Course(menu.sign, [])
  :playing(game) | :result(game, _) => game.offer.course
  :friends_sign(link) => link.card.course()
  :last_sign(won) => won.course
}

pub live lit: List<Bool> = match @current {
  :menu => @course.pink.map(_ => true)
  :playing(game) | :result(game, _) => game.state.lit
  :friends_sign(link) => link.card.lit
  :last_sign(won) => won.link.card.lit
}

pub live is_finished = @current is :result(_, _) | :friends_sign(_) | :last_sign(_)
pub live is_star_lit = @is_finished and @current is not :result(_, :fell | :spelled_but_fell)

// The browser's Back button can return to a friend's sign from a game, or from the last sign.
task make_way_for_postcard {
  run while sharing.received is not none

  play.leave()
  last_sign.put_away()
}

// Back or Forward can also leave a link while its run is playing.
task stop_watching {
  run while play.is_watching and sharing.received is none

  play.leave()
}
