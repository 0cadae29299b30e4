// What's under a burned sign, whether a friend sent it or it's the player's last.
import icons { Icon }
import ./last_sign
import ./link { Link }
import ./postcard { Postcard }
import ./sharing

pub fn headline(card: Postcard) -> Text {
  if card.message.is_empty() { "Lights out" } else { "The sign says “{card.message}”" }
}

pub view PostcardPanel(link: Link) {
  card = link.card

  <div class="result-panel">
    <div>
      <Caption card={card} burner="someone"/>
      if link.recording is some(recording) {
        <p class="friends-time">"Your friend took {recording.game.time().text()} seconds."</p>
      }
      if link.is_run_lost {
        <p class="warning" role="alert">"The run in this link is damaged."</p>
      }
    </div>
    <div class="actions">
      if link.recording is some(recording) {
        <button on.click={sharing.watch(recording)}>
          <Icon name={icons.play}/>"Watch the run"
        </button>
        <button class="primary" on.click={sharing.race(card, recording)}>
          <Icon name={icons.flag}/>"Race it"
        </button>
      }
      <button class.primary={link.recording is none} on.click={sharing.take_up(card)}>
        <Icon name={icons.zap}/>"Try this sign"
      </button>
      <button on.click={sharing.put_away()}>"Make your own"</button>
    </div>
  </div>
}

pub view LastSignPanel(link: Link) {
  <div class="result-panel">
    <div><Caption card={link.card} burner="you"/></div>
    <div class="actions">
      <ShareButtons link={link} is_primary={true}/>
      <button on.click={last_sign.put_away()}>"Back to the menu"</button>
    </div>
  </div>
}

view Caption(card: Postcard, burner: Str) {
  <h2>{headline(card)}</h2>
  <p role="status">"It said “{card.sign.name}”, until {burner} ran a spark along it."</p>
}

pub view ShareButtons(link: Link, is_primary: Bool) {
  <button class.primary={is_primary} on.click={sharing.copy_link(link)}>
    <Icon name={icons.link}/>"Copy link"
  </button>
  <button on.click={sharing.save_picture(link.card)}>
    <Icon name={icons.download}/>"Save picture"
  </button>
}
