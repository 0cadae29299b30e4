// The controls for naming the motel and choosing a word.
import icons { Icon }
import unicode
import ./best_times { BestTime, RaceYourBest }
import ./last_sign
import ./menu
import ./offer { Offer, Refusal }
import ./play
import ./spelling { is_too_long, left_out, max_letters }

table explain(refusal: Refusal) -> Str {
  :empty        => "A message needs at least one letter."
  :not_in_order => "Those letters aren't all in the name, in that order."
  :not_shorter  => "Leave at least one letter to burn."
  :no_route     => "No jumps were found that skip those letters. Try another message."
}

fn describe(offer: Offer) -> Text {
  blue = offer.course.sign.letters.size - offer.places.size
  brackets = offer.added_brackets()
  help = if brackets == 0 {
    ""
  } else {
    ", with {brackets.with_noun("bracket", "brackets")} to help"
  }

  "Burn out {blue.with_noun("blue letter", "blue letters")} and jump over"
    + " {offer.places.size} pink{help}, to leave “{offer.word}”."
}

fn start(driver: play.Driver) {
  if menu.chosen is some(offer) { play.start(offer, driven_by: driver) }
}

pub view MenuPanel() {
  <form class="menu-panel" on.submit={start(:player)}>
    <NameField/>
    <Words/>
    <p class="briefing" role="status"><Briefing/></p>
    <div class="actions">
      if last_sign.is_kept {
        <button type="button" on.click={last_sign.put_up()}>"Your last sign"</button>
      }
      if menu.chosen is some(offer) {
        <RaceYourBest offer={offer} on.race={play.race(:best, value)}/>
      }
      <button type="button" disabled={menu.chosen is none} on.click={start(:page)}>
        <Icon name={icons.play}/>
        "Show me"
      </button>
      <button class="primary" disabled={menu.chosen is none}>
        <Icon name={icons.zap}/>"Light the spark"
      </button>
    </div>
  </form>
}

view NameField() {
  <div class="name-field">
    <label class="caption" for="name">"Motel name"</label>
    <input
      id="name"
      autocomplete="off"
      spellcheck="false"
      value={menu.typed_name}
      on.input={menu.set_name(value)}
    />
    <button
      type="button"
      aria-label="Try another motel"
      title="Try another motel"
      on.click={menu.next_sample()}
    >
      <Icon name={icons.shuffle}/>
    </button>
    if is_too_long(menu.typed_name) {
      <small class="warning" role="alert">
        "Only the first {max_letters} letters fit on the sign."
      </small>
    }
    <MissingTubes typed={menu.typed_name}/>
  </div>
}

// A loose mark would sit on the quotation mark, so it's shown on a dotted circle.
fn quoted(character: Char) -> Text {
  if unicode.char_width(character) == 0 { "“◌{character}”" } else { "“{character}”" }
}

view MissingTubes(typed: Str) {
  live missing = left_out(typed).join("").chars.list().map(quoted)

  if not @missing.is_empty() {
    <small class="warning" role="alert">"The sign shop has no tube for {@missing.join(" ")}"</small>
  }
}

view Words() {
  <div class="words" role="group" aria-labelledby="words-caption">
    <span class="caption" id="words-caption">"Hidden in it"</span>
    for offer in menu.offers key offer.word {
      <button
        type="button"
        class="word"
        aria-pressed={menu.chosen?.word == offer.word}
        on.click={menu.pick(offer.word)}
      >
        {offer.word}
      </button>
    }
    <input
      aria-label="Your own message"
      placeholder="or your own…"
      autocomplete="off"
      spellcheck="false"
      aria-invalid={menu.refusal is not none}
      value={menu.typed_message}
      on.input={menu.set_message(value)}
    />
    <MissingTubes typed={menu.typed_message}/>
  </div>
}

view Briefing() {
  if menu.sign.letters.is_empty() {
    "Type a motel's name to put it up in lights."
  } else if menu.refusal is some(refusal) {
    {explain(refusal)}
  } else if menu.chosen is some(offer) {
    {describe(offer.value)}
    <BestTime offer={offer.value}/>
  } else if menu.is_searching {
    "Looking for words, and for jumps that spare them…"
  } else {
    "No words turned up. Add “Motel” or “Lodge”, or type a message of your own."
  }
}
