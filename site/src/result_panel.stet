// What's under the sign once a run is over, and when the player's last sign is put up again.
import icons { Icon }
import ./best_times { BestTime }
import ./game { Game, Outcome }
import ./last_sign
import ./link { Link }
import ./play
import ./play_panel { StartOver }
import ./sharing

fn headline(game: Game, outcome: Outcome) -> Text {
  match outcome {
    :won | :spelled_but_fell => "The sign says “{game.offer.word}”"
    :misspelled if game.reading().is_empty() => "Lights out"
    :misspelled => "The sign says “{game.reading()}”"
    :fell => "The spark fell"
  }
}

fn verdict(game: Game, outcome: Outcome) -> Text {
  time = game.time().text()
  page_time = game.offer.route_time().text()
  match outcome {
    :won if play.driver == :page => "The page took {time} seconds. Can you beat that?"
    :won => "You burned it out in {time} seconds. The page takes {page_time}."
    :spelled_but_fell => "That's the word, but the spark fell. Reach the star to set a time."
    :misspelled => "You were going for “{game.offer.word}”."
    :fell => "A dark letter won't hold it. Let go of the arrow over a lit one to drop onto it."
  }
}

pub view ResultPanel(game: Game, outcome: Outcome) {
  // These buttons take the pad's place, so they wait for a thumb that's still steering to stop.
  var is_arriving = true
  live is_own_win = outcome == :won and play.driver == :player

  task arrive {
    await sleep(800ms)
    @is_arriving = false
  }

  <div class="result-panel">
    <div>
      <h2>{headline(game, outcome)}</h2>
      <p role="status">
        {verdict(game, outcome)}
        if outcome == :won and play.rival is some(rival) {
          " "
          <strong class="comparison">{rival.comparison(game.time())}</strong>
        }
        <BestTime offer={game.offer.value}/>
      </p>
    </div>
    <div class="actions" class.arriving={@is_arriving}>
      if outcome != :fell {
        <ShareButtons
          link={if @is_own_win { Link.of_win(game) } else { Link.picture(game.postcard()) }}
          is_primary={@is_own_win}
        />
      }
      <StartOver is_primary={outcome != :won}/>
      if outcome != :won {
        <button on.click={play.start(game.offer, driven_by: :page)}>"Show me"</button>
      }
      <button on.click={play.leave()}>"Change the sign"</button>
    </div>
  </div>
}

pub view LastSignPanel(link: Link) {
  <div class="result-panel">
    <div>
      <h2>"The sign says “{link.card.message}”"</h2>
      <p role="status">"It said “{link.card.sign.name}”, until you ran a spark along it."</p>
    </div>
    <div class="actions">
      <ShareButtons link={link} is_primary={true}/>
      <button on.click={last_sign.put_away()}>"Back to the menu"</button>
    </div>
  </div>
}

view ShareButtons(link: Link, is_primary: Bool) {
  <button class.primary={is_primary} on.click={sharing.copy_link(link)}>
    <Icon name={icons.link}/>"Copy link"
  </button>
  <button on.click={sharing.save_picture(link.card)}>
    <Icon name={icons.download}/>"Save picture"
  </button>
}
