// What's under a sign that a friend has sent.
import icons { Icon }
import ./link { Link }
import ./sharing

pub view PostcardPanel(link: Link) {
  card = link.card

  <div class="result-panel">
    <div>
      <h2>
        if card.message.is_empty() { "Lights out" } else { "The sign says “{card.message}”" }
      </h2>
      <p role="status">"It said “{card.sign.name}”, until someone ran a spark along it."</p>
      if link.recording is some(recording) {
        <p class="friends-time">"Your friend took {recording.game.time().text()} seconds."</p>
      }
      if link.is_run_lost {
        <p class="warning" role="alert">"The run in this link is damaged."</p>
      }
    </div>
    <div class="actions">
      if link.recording is some(recording) {
        <button on.click={sharing.watch(recording)}>
          <Icon name={icons.play}/>"Watch the run"
        </button>
        <button class="primary" on.click={sharing.race(card, recording)}>
          <Icon name={icons.flag}/>"Race it"
        </button>
      }
      <button class.primary={link.recording is none} on.click={sharing.take_up(card)}>
        <Icon name={icons.zap}/>"Try this sign"
      </button>
      <button on.click={sharing.put_away()}>"Make your own"</button>
    </div>
  </div>
}
