// What's under the sign once a run is over.
import ./best_times { BestTime }
import ./game { Game, Outcome }
import ./link { Link }
import ./play
import ./play_panel { StartOver }
import ./postcard_panel { ShareButtons, headline }

fn verdict(game: Game, outcome: Outcome) -> Text {
  time = game.time().text()
  page_time = game.offer.route_time().text()
  match outcome {
    :won if play.driver == :page => "The page took {time} seconds. Can you beat that?"
    :won => "You burned it out in {time} seconds. The page takes {page_time}."
    :spelled_but_fell => "That's the word, but the spark fell. Reach the star to set a time."
    :misspelled => "You were going for “{game.offer.word}”."
    :fell => "A dark letter won't hold it. Let go of the arrow over a lit one to drop onto it."
  }
}

pub view ResultPanel(game: Game, outcome: Outcome) {
  // These buttons take the pad's place, so they wait for a thumb that's still steering to stop.
  var is_arriving = true
  live is_own_win = outcome == :won and play.driver == :player

  task arrive {
    await sleep(800ms)
    @is_arriving = false
  }

  <div class="result-panel">
    <div>
      <h2>
        if outcome == :fell { "The spark fell" } else { {headline(game.postcard())} }
      </h2>
      <p role="status">
        {verdict(game, outcome)}
        if outcome == :won and play.rival is some(rival) {
          " "
          <strong class="comparison">{rival.comparison(game.time())}</strong>
        }
        <BestTime offer={game.offer.value}/>
      </p>
    </div>
    <div class="actions" class.arriving={@is_arriving}>
      if outcome != :fell {
        <ShareButtons
          link={if @is_own_win { Link.of_win(game) } else { Link.picture(game.postcard()) }}
          is_primary={@is_own_win}
        />
      }
      <StartOver is_primary={outcome != :won}/>
      if outcome != :won {
        <button on.click={play.start(game.offer, driven_by: :page)}>"Show me"</button>
      }
      <button on.click={play.leave()}>"Change the sign"</button>
    </div>
  </div>
}
