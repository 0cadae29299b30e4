// Remembers the last sign that the player won, and whether it's up.
import storage
import ./link { Link }
import ./won_sign { WonSign }

live saved = storage.slot<Text>("last-sign", "", shows_notice: false)

// The run is stored apart, so that damage to it can't cost the sign. An old sign has none.
live saved_run = storage.slot<Text>("last-run", "", shows_notice: false)

pub live is_kept = WonSign.read(@saved.value) is not none
pub var shown: WonSign? = none

pub fn keep(link: Link) {
  // If there's no room for the new run, the old one mustn't pass for it.
  @saved_run.set("")
  @saved.set(link.card.query())
  if link.recording is some(recording) { @saved_run.set(recording.game.tape.text()) }
}

pub fn put_up() {
  had_run = @saved_run.found is not none or @saved_run.is_unreadable
  @shown = WonSign.read(@saved.value, run_text: if had_run { @saved_run.value } else { none })

  // The button that had the focus goes with the menu.
  Window.focus("stage")
}

pub fn put_away() { @shown = none }
