// A game in which a spark runs along a motel's neon sign, and burns it down to a hidden word.
import site
import widgets/toasts
import ./best_times
import ./camera
import ./controls
import ./game { Game }
import ./keys
import ./last_sign
import ./menu_panel { MenuPanel }
import ./options { Options }
import ./play
import ./play_panel { PlayPanel }
import ./postcard_panel { LastSignPanel, PostcardPanel }
import ./result_panel { ResultPanel }
import ./rival_sparkle { RivalMarker, RivalSparkle }
import ./scene { Scene }
import ./screen
import ./sharing
import ./sparkle { AimLine, Sparkle }

// Whichever handler or task gets there, a best time is only ever the time of a game that was won.
claim before best_times.record(for_offer, time, recording) {
  any Game.outcome(judged) returned verdict {
    verdict == :won
      and ends_on_players_move(judged)
      and identical(judged.offer.value, for_offer)
      and judged.time() == time
      and if recording is some(kept) { identical(kept.game, judged) }
  }
}

// Likewise, the last sign is only ever that of a game that was won, with just its survivors lit.
claim before last_sign.keep(link) {
  any Game.outcome(judged) returned verdict {
    verdict == :won
      and ends_on_players_move(judged)
      and identical(link.card.sign, judged.offer.course.sign)
      and link.card.lit == judged.state.lit
      and link.card.message == judged.offer.word
      and if link.recording is some(recording) { identical(recording.game, judged) }
  }
}

// In both cases, the winning move is one that the player's controls gave. This says nothing of the
// game's earlier moves.
spec fn ends_on_players_move(won: Game) -> Bool {
  any Game.advance(played, move) returned _ {
    identical(played, won) and any controls.take_input() returned input { move.input == input }
  }
}

const config = site.Config { base: "./" }

view Page() {
  <main
    class="dark"
    class.running={screen.current is :playing(_)}
    class.finished={screen.is_finished}
    class.received={screen.current is :friends_sign(_) and not sharing.has_watched}
    on.keydown={keys.press(event)}
    on.keyup={keys.release(event)}
  >
    <header class="masthead">
      <hgroup>
        <h1>"Last Letters Burning"</h1>
        <p>"Run a spark along the neon. Every letter it leaves goes dark for good."</p>
      </hgroup>
      <Options/>
    </header>
    <div id="stage" tabindex="-1"><Stage/></div>
    <section class="panel"><Panel/></section>
    <toasts.ToastList/>
  </main>
}

view Stage() {
  live frame = camera.following(play.camera_x, play.zoom, screen.course)

  <Scene course={screen.course} lit={screen.lit} is_star_lit={screen.is_star_lit} frame={@frame}>
    if screen.current is :playing(game) {
      if play.rival is some(rival) {
        <RivalSparkle label={rival.owner.label} position={rival.position(play.drawn_beats)}/>
      }
      if play.line is some(line) { <AimLine jump={line}/> }
      <Sparkle game={game} position={play.spark_position}/>
    }
  </Scene>
  if screen.current is :playing(_) and play.rival is some(rival) {
    <RivalMarker
      label={rival.owner.label}
      position={rival.position(play.drawn_beats)}
      frame={@frame}
    />
  }
}

view Panel() {
  match screen.current {
    :menu => <MenuPanel/>
    :playing(game) => <PlayPanel game={game}/>
    :result(game, outcome) => <ResultPanel game={game} outcome={outcome}/>
    :friends_sign(link) => <PostcardPanel link={link}/>
    :last_sign(won) => <LastSignPanel link={won.link}/>
  }
}
