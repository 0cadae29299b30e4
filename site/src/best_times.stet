// Remembers the player's best time for each word in each name.
import json { Json }
import storage
import ./offer { Offer }

data BestTimes { seconds: Map<Text, F64> = Map() }
BestTimes is Json

live saved = storage.slot("best-times", BestTimes {})

// Spaces in a message don't change its course.
fn key_of(offer: Offer) -> Text { "{offer.course.sign.name}/{offer.word.replace(" ", "")}" }

pub fn record(offer: Offer, seconds: F64) {
  key = key_of(offer)
  @saved.change(times => times.seconds[key] = min(seconds, times.seconds.get(key) else seconds))
}

pub view BestTime(offer: Offer) {
  if @saved.value.seconds.get(key_of(offer)) is some(seconds) {
    " "
    <span class="best">"Your best is {seconds.to_fixed(1)} seconds."</span>
  }
}
