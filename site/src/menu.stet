// Keeps the name that's been typed, and the words that are on offer for it.
import json { Json }
import storage
import ./dictionary { hidden_words }
import ./offer { Offer, Refusal }
import ./sign { Sign }
import ./spelling { tidy, visible }

const most_offers = 8

const sample_names: List<Text> = [
  "Golden Horse Motel", "Sea Mist Lodge", "Flamingo Court", "Starlite Motel", "Desert Palms Inn",
  "Blue Swallow Motel", "Thunderbird Lodge", "Wagon Wheel Motor Inn", "Lost Dunes Motel",
]

type OwnMessage = blank | offered(Frozen<Offer>) | refused(Refusal)

// Only what was entered is stored, so each word has to earn its offer again after a reload.
data Entries { name: Text, message: Text, picked_word: Text }
Entries is Json

const first_entries = Entries { name: sample_names[0], message: "", picked_word: "ghost" }

// This is read as the page opens, so typing in another tab doesn't change this one's menu.
live saved = storage.slot("menu", first_entries, shows_notice: false)

pub var typed_name = @saved.value.name
pub var typed_message = @saved.value.message
pub var offers = List<Frozen<Offer>>()
pub var is_searching = true
var picked_word = @saved.value.picked_word

pub live sign = Sign(@typed_name)
live own_message = try_message(@sign, @typed_message)
pub live refusal: Refusal? = if @own_message is :refused(reason) { reason } else { none }

// A message of the person's own comes before the words that the page found.
pub live chosen: Frozen<Offer>? = match @own_message {
  :blank => @offers.get(@offers.find_where(offer => offer.word == @picked_word) else 0)
  :offered(offer) => offer
  :refused(_) => none
}

// No word outlasts the name that it was found in.
tested claim @offers.all(offer => offer.course.sign.name == @sign.name)

fn try_message(on: Sign, typed: Str) -> OwnMessage {
  if visible(typed).all(character => character.is_space()) { return :blank }
  found = Offer.find(on, tidy(typed)) catch reason { return :refused(reason) }
  :offered(Frozen.of(found))
}

fn remember() {
  @saved.set(Entries { name: @typed_name, message: @typed_message, picked_word: @picked_word })
}

pub fn set_name(typed: Str) {
  is_new_sign = Sign(typed).name != @sign.name
  @typed_name = typed
  remember()
  if is_new_sign { find_offers() }
}

pub fn next_sample() {
  current = sample_names.find(@typed_name) else -1
  set_name(sample_names[(current + 1) % sample_names.size])
  set_message("")
}

pub fn set_message(typed: Str) {
  @typed_message = typed
  remember()
}

pub fn pick(word: Str) {
  @picked_word = word
  set_message("")
}

task find_first_offers { find_offers() }

// This waits for a pause in the typing, and lets the page draw between one word and the next.
action find_offers() {
  restart if running

  @offers = []
  @is_searching = true
  await sleep(200ms)
  for word in hidden_words(@sign.name) {
    if try_message(@sign, word) is :offered(found) { @offers.push(found) }
    if @offers.size == most_offers { break }
    await sleep(10ms)
  }

  @is_searching = false
}
