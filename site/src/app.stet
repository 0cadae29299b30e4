// A game in which a spark runs along a motel's neon sign, and burns it down to a hidden word.
import ./camera
import ./controls
import ./course { Course }
import ./keys
import ./menu
import ./menu_panel { MenuPanel }
import ./play
import ./play_panel { PlayPanel }
import ./result_panel { ResultPanel }
import ./scene { Scene }
import ./sparkle { AimLine, Sparkle }

live offer = play.game?.offer else menu.chosen
live course = @offer?.course else Course(menu.sign, [])
live lit = play.game?.run.lit else @course.needed.map(_ => true)
live outcome = play.game?.outcome()

view Page() {
  <main
    class="dark"
    class.running={play.is_running}
    on.keydown={keys.press(event)}
    on.keyup={keys.release(event)}
  >
    <h1>"Last Letters Burning"</h1>
    <div id="stage" tabindex="-1"><Stage/></div>
    <section class="panel"><Panel/></section>
  </main>
}

view Stage() {
  <Scene
    course={@course}
    lit={@lit}
    is_star_lit={@outcome is some(:won | :misspelled)}
    frame={camera.following(play.camera_x, play.zoom, @course)}
  >
    if play.is_running and play.game is some(game) {
      if play.driver == :player and game.situation() != :running { <AimLine game={game} steer={controls.steer}/> }
      <Sparkle game={game} position={play.spark_position}/>
    }
  </Scene>
}

view Panel() {
  if play.game is some(game) {
    if @outcome is some(outcome) {
      <ResultPanel game={game} outcome={outcome}/>
    } else {
      <PlayPanel game={game}/>
    }
  } else {
    <MenuPanel/>
  }
}
