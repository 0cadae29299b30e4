// Remembers the player's best time for each word in each name, and the run that set it.
import icons { Icon }
import json { Json }
import storage
import ./offer { Offer }
import ./recording { Recording }
import ./times { Time }

data BestTimes { seconds: Map<Text, F64> = Map() }
BestTimes is Json

live saved = storage.slot("best-times", BestTimes {})

// Spaces in a message don't change its course.
fn key_of(offer: Offer) -> Text { "{offer.course.sign.name}/{offer.word.replace(" ", "")}" }

// Each run is stored apart, so that damage to it can't cost a time or another run.
fn run_key_of(offer: Offer) -> Text { "best-run/{key_of(offer)}" }

pub fn record(offer: Offer, time: Time, recording: Recording?) {
  key = key_of(offer)
  if not @saved.change(times => times.improve(key, time)) { return }

  // If this fails, an older run may stay, but `best_run` refuses it.
  _ = Storage.set(
    :local,
    run_key_of(offer),
    recording.map(kept => json.encode(kept.game.tape.text())),
  )
}

fn BestTimes.best(self, key: Str) -> Time? { Time.nearest(try @seconds.get(key)) }

// Says whether the time is a new best.
fn BestTimes.improve(edit self, key: Str, time: Time) -> Bool {
  if @best(key) is some(best) and time.beats >= best.beats { return false }
  @seconds[key] = time.seconds()
  true
}

fn best_run(stored: Str, offer: Frozen<Offer>, best: Time?) -> Recording? {
  claim if result is some(recording) {
    identical(recording.game.offer, offer) and recording.game.time() == best
  }

  recording = try Recording.read(stored, offer)
  if recording.game.time() == best { recording } else { none }
}

pub view RaceYourBest(offer: Frozen<Offer>, on.race: Recording) {
  // A slot reads its key only once, so each course needs a button of its own.
  <RaceButton key={key_of(offer.value)} offer={offer} on.race={on.race(value)}/>
}

view RaceButton(offer: Frozen<Offer>, on.race: Recording) {
  live stored = storage.slot<Text>(run_key_of(offer.value), "")
  live recording = best_run(@stored.value, offer, @saved.value.best(key_of(offer.value)))

  if @recording is some(recording) {
    <button type="button" on.click={on.race(recording)}>
      <Icon name={icons.flag}/>"Race your best"
    </button>
  }
}

pub view BestTime(offer: Offer) {
  if @saved.value.best(key_of(offer)) is some(time) {
    " "
    <span class="best">"Your best is {time.text()} seconds."</span>
  }
}
