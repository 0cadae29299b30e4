import test_tabs { BrowserTab, css, wait }
import ./helpers { jump_past, start_game, status }
import ./sign { Sign }

with test_tabs

// Wins "a" from "Mam" after dawdling on the first letter, and returns the time that the page gives.
fn win(tab: BrowserTab, dawdle: Duration) -> Text {
  jump_past(tab, 50.0)
  wait(dawdle)
  jump_past(tab, 340.0)
  jump_past(tab, 900.0)
  rest = status(tab).strip_prefix("You burned it out in ") else panic("the game wasn't won")
  rest.cut(' ').0
}

test "the quickest of three wins is kept, for that word alone" {
  set_time_limit(120s)
  tab = start_game("Mam", "a")
  _ = win(tab, 2s)
  tab.press("r")
  quickest = win(tab, 0s)
  tab.press("r")
  expect win(tab, 1s) != quickest
  expect status(tab).ends_with("Your best is {quickest} seconds.")

  tab.reload()
  tab.type("Motel name", "Mam")
  tab.type("Your own message", "a")
  expect status(tab).ends_with("Your best is {quickest} seconds.")
  tab.type("Your own message", "am")
  expect tab.count(css(".best")) == 0
}

test "neither the page's own run nor a wrong word sets a time" {
  tab = start_game("Ns", "n")
  jump_past(tab, 0.0)
  jump_past(tab, 500.0)
  tab.click("Show me")
  wait(10s)
  expect tab.is_visible("The sign says “n”") and tab.count(css(".best")) == 0
}

test "a fall that leaves the word can be shared, but sets no time" {
  tab = start_game("M a", "a")
  jump_past(tab, 50.0)
  tab.press("space")
  wait(2s)
  expect tab.is_visible("The sign says “a”") and tab.is_visible("Copy link")
  expect status(tab) == "That's the word, but the spark fell. Reach the star to set a time."
}

fn key_for(name: Str, word: Str) -> Text { key_of(Offer.find(Sign(name), word)) }

test "two offers share a best time just when they share a course" {
  expect key_for("Mam", "am") == key_for("mam", "a m")
  expect key_for("Mam", "am") != key_for("Ham", "am")
  expect key_for("Mam", "am") != key_for("M am", "am")
}
