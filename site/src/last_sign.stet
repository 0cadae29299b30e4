// Remembers the last sign that the player won, and whether it's up.
import storage
import ./postcard { Postcard }
import ./won_sign { WonSign }

live saved = storage.slot<Text>("last-sign", "", shows_notice: false)

pub live kept = WonSign.read(@saved.value)
pub var shown: WonSign? = none

pub fn keep(card: Postcard) { @saved.set(card.query()) }

pub fn put_up() {
  @shown = @kept

  // The button that had the focus goes with the menu.
  Window.focus("stage")
}

pub fn put_away() { @shown = none }
