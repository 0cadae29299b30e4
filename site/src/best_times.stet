// Remembers the player's best time for each word in each name.
import storage
import ./offer { Offer }

live saved = storage.slot("best-times", Map<Text, F64>())

// Spaces in a message don't change its course.
fn key_of(offer: Offer) -> Text { "{offer.course.sign.name}/{offer.word.replace(" ", "")}" }

pub fn record(offer: Offer, seconds: F64) {
  key = key_of(offer)
  @saved.change(times => times[key] = min(seconds, times.get(key) else seconds))
}

pub view BestTime(offer: Offer) {
  if @saved.value.get(key_of(offer)) is some(seconds) {
    " "
    <span class="best">"Your best is {seconds.to_fixed(1)} seconds."</span>
  }
}
