import test_tabs { css, wait }
import ./helpers {
  copied_query, jump_past, open_motel, play_tape, spark_at, start_game, status, tubes,
}
import ./samples { mam_run }

with test_tabs

test "a person burns a sign down to its message with the keys" {
  tab = start_game("Mam", "a")
  wait(5s)
  expect tab.texts(css(".score dd")) == ["a", "2", "0.0"]
  began = Clock.now()
  jump_past(tab, 50.0)
  expect 0.0 < spark_at(tab).x < 188.0 and tubes(tab, ".lit") == "mam"
  shown = tab.texts(css("#clock"))[0].to_float() else panic("the clock isn't a number")
  expect (shown - F64((Clock.now() - began).ms()) / 1000.0).abs() < 0.1

  jump_past(tab, 340.0)
  expect tubes(tab, ".lit") == "am"
  jump_past(tab, 900.0)
  expect tubes(tab, ".lit") == "a" and tab.count(css(".star.lit")) == 1
  expect tab.is_visible("The sign says “a”") and status(tab).starts_with("You burned it out in")
}

test "the spark falls through the letter that it left, and starting over relights it" {
  tab = start_game("Mo a", "a")
  jump_past(tab, 50.0)
  tab.press("space")
  wait(200ms)
  expect tubes(tab, ".lit") == "oa" and tab.texts(css("#to-burn")) == ["1"]
  wait(2s)
  expect tab.is_visible("The spark fell") and tab.count(css(".star.lit")) == 0
  tab.press("r")
  expect tubes(tab, ".lit") == "moa" and tab.texts(css(".score dd")) == ["a", "2", "0.0"]
}

test "landing on a pink letter loses it, and the sign says something else" {
  tab = start_game("Ns", "n")
  jump_past(tab, 0.0)
  expect status(tab).starts_with("That pink letter is lost.")
  jump_past(tab, 500.0)
  expect tab.is_visible("The sign says “s”") and status(tab) == "You were going for “n”."
}

test "the spark runs as far on a slow screen as on a fast one" {
  tab = start_game("Ma", "a")
  tab.set_frame_rate(each(30, 60, 144))
  wait(1s)
  tab.key_down("right")
  wait(500ms)

  // From a stand, 400 × (t - (1 - e^(-2.2 t)) / 2.2) is 79 after half a second.
  expect (spark_at(tab).x - (-274.0 + 79.0)).abs() < 10.0
}

test "there's nothing to play until a word has a route" {
  tab = open_motel("Plant")
  tab.type("Motel name", "Motel")
  expect tab.is_disabled("Light the spark")
  wait(1s)
  tab.press_in("Motel name", "enter")
  expect tab.texts(css(".target")) == ["mote"]
}

test "the page can show the way to each word that it offers" {
  set_time_limit(120s)
  tab = open_motel("Sea Mist Lodge")
  tab.set_frame_rate(10)
  words = tab.texts(css(".word"))
  expect words.size == 8
  for word in words {
    tab.click(word)
    tab.click("Show me")
    wait(25s)
    expect tubes(tab, ".lit") == word and tab.is_visible("The sign says “{word}”")
    tab.click("Change the sign")
  }
}

test "the page took as long as it says that it takes, when that's halfway between two tenths" {
  tab = start_game("Mam", "a")
  play_tape(tab, mam_run(240))
  expect status(tab).contains("The page takes 3.8.")
  tab.press("escape")
  tab.set_frame_rate(10)
  tab.click("Show me")
  wait(5s)
  expect status(tab).starts_with("The page took 3.8 seconds.")
}

test "the page shows the way to a message with no line or pad, and its link is only the picture" {
  set_time_limit(120s)
  tab = open_motel("Hotel California")
  tab.type("Your own message", "hello")
  expect status(tab)
    == "Burn out 10 blue letters and jump over 5 pink, with 2 brackets to help, to leave “hello”."
  tab.set_frame_rate(10)
  tab.click("Show me")
  while tab.count(css("#spark")) == 1 {
    expect status(tab) == "These are the jumps that the page found."
    expect tab.count(css(".aim, .pad")) == 0
    wait(500ms)
  }

  expect status(tab) == "The page took 12.6 seconds. Can you beat that?"
  expect copied_query(tab) == "name=hotel+california&lit=100110010010000&says=hello"
}

test "burning every letter puts the lights out, which can be sent but isn't kept" {
  set_time_limit(120s)
  tab = start_game("Mam", "m")
  play_tape(tab, "r49R47s15r250R42")
  expect tab.is_visible("Lights out") and status(tab) == "You were going for “m”."
  expect tab.count(css(".star.lit")) == 1 and tab.stored_keys(:local) == ["menu", "sound"]
  expect copied_query(tab) == "name=mam&lit=000&says="

  tab.visit("/?name=mam&lit=000")
  expect tab.is_visible("Lights out")
  expect tab.texts(css(".panel button")) == ["Try this sign", "Make your own"]
}

test "a fall is explained, and leaves nothing to send" {
  tab = start_game("Mam", "a")
  play_tape(tab, "r60R12s180")
  expect tab.is_visible("The spark fell")
  expect status(tab)
    == "A dark letter won't hold it. Let go of the arrow over a lit one to drop onto it."
  expect tab.count(css(".panel button")) == 3
  expect ["Start over", "Show me", "Change the sign"].all(label => tab.is_visible(label))
}

test "the crumb that six ticks leave of a tenth of a second doesn't move a rival on" {
  var unspent = 0.1
  for _ in 0..6 { unspent -= seconds_per_tick(false) }
  expect unspent > 0.0 and beats_in(unspent) == 0.0 and beats_in(0.025) == 1.5
}

test "README.md's first sign is won as it says, even a quarter of a second late" {
  set_time_limit(120s)
  lateness = each(0ms, 250ms)
  tab = start_game("Mam", "a")
  tab.key_down("right")
  while tab.count(css("#spark")) == 1 {
    advice = status(tab)
    if advice.starts_with("Jump now") {
      wait(lateness)
      tab.press("space")
      wait(50ms)
    }

    wait(20ms)
  }

  expect tab.is_visible("The sign says “a”") and status(tab).starts_with("You burned it out in")
}
