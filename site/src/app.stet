// A game in which a spark runs along a motel's neon sign, and burns it down to a hidden word.
import site
import widgets/toasts
import ./best_times
import ./camera
import ./controls
import ./course { Course }
import ./game { Game }
import ./keys
import ./last_sign
import ./menu
import ./menu_panel { MenuPanel }
import ./options { Options }
import ./play
import ./play_panel { PlayPanel }
import ./postcard_panel { PostcardPanel }
import ./result_panel { LastSignPanel, ResultPanel }
import ./rival_sparkle { RivalMarker, RivalSparkle }
import ./scene { Scene }
import ./sharing
import ./sparkle { AimLine, Sparkle }

// Whichever handler or task gets there, a best time is only ever the time of a game that was won.
claim before best_times.record(for_offer, time, recording) {
  any Game.outcome(judged) returned verdict {
    verdict == :won
      and ends_on_players_move(judged)
      and identical(judged.offer.value, for_offer)
      and judged.time() == time
      and if recording is some(kept) { identical(kept.game, judged) }
  }
}

// Likewise, the last sign is only ever that of a game that was won, with just its survivors lit.
claim before last_sign.keep(link) {
  any Game.outcome(judged) returned verdict {
    verdict == :won
      and ends_on_players_move(judged)
      and identical(link.card.sign, judged.offer.course.sign)
      and link.card.lit == judged.state.lit
      and link.card.message == judged.offer.word
      and if link.recording is some(recording) { identical(recording.game, judged) }
  }
}

// In both cases, the winning move is one that the player's controls gave. This says nothing of the
// game's earlier moves.
spec fn ends_on_players_move(won: Game) -> Bool {
  any Game.advance(played, move) returned _ {
    identical(played, won) and any controls.take_input() returned input { move.input == input }
  }
}

const config = site.Config { base: "./" }

live offer = play.game?.offer else menu.chosen
live friends_link = if play.is_watching { none } else { sharing.received }
live postcard = @friends_link?.card else last_sign.shown?.link.card

live course = @friends_link?.card.course()
  else last_sign.shown?.course
  else @offer?.course
  else Course(menu.sign, [])

live lit = @postcard?.lit else play.game?.state.lit else @course.pink.map(_ => true)
live outcome = play.game?.outcome()

// The browser's Back button can return to a friend's sign from a game, or from the last sign.
task make_way_for_postcard {
  run while sharing.received is not none

  play.leave()
  last_sign.put_away()
}

// Back or Forward can also leave a link while its run is playing.
task stop_watching {
  run while play.is_watching and sharing.received is none

  play.leave()
}

view Page() {
  <main
    class="dark"
    class.running={play.is_running}
    class.finished={@outcome is not none or @postcard is not none}
    class.received={sharing.received is not none and not sharing.has_watched}
    on.keydown={keys.press(event)}
    on.keyup={keys.release(event)}
  >
    <header class="masthead">
      <hgroup>
        <h1>"Last Letters Burning"</h1>
        <p>"Run a spark along the neon. Every letter it leaves goes dark for good."</p>
      </hgroup>
      <Options/>
    </header>
    <div id="stage" tabindex="-1"><Stage/></div>
    <section class="panel"><Panel/></section>
    <toasts.ToastList/>
  </main>
}

view Stage() {
  live frame = camera.following(play.camera_x, play.zoom, @course)

  <Scene
    course={@course}
    lit={@lit}
    is_star_lit={@outcome is some(:won | :misspelled) or @postcard is not none}
    frame={@frame}
  >
    if play.is_running and play.game is some(game) {
      if play.rival is some(rival) {
        <RivalSparkle label={rival.owner.label} position={rival.position(play.drawn_beats)}/>
      }
      if play.line is some(line) { <AimLine jump={line}/> }
      <Sparkle game={game} position={play.spark_position}/>
    }
  </Scene>
  if play.is_running and play.rival is some(rival) {
    <RivalMarker
      label={rival.owner.label}
      position={rival.position(play.drawn_beats)}
      frame={@frame}
    />
  }
}

view Panel() {
  if @friends_link is some(link) {
    <PostcardPanel link={link}/>
  } else if last_sign.shown is some(won) {
    <LastSignPanel link={won.link}/>
  } else if play.game is some(game) {
    if @outcome is some(outcome) {
      <ResultPanel game={game} outcome={outcome}/>
    } else {
      <PlayPanel game={game}/>
    }
  } else {
    <MenuPanel/>
  }
}
