// Going back for a run-up, as a player at the keyboard meets it.
import test_tabs { BrowserTab, css, wait }
import ./helpers {
  copied_query, expect_to_rest_at, first_brackets_left_end, play_tape, spark_at, start_game, status,
  tubes, wait_for_tick,
}
import ./point { Point }
import ./samples { mam_route, mam_with }

with test_tabs

fn score(tab: BrowserTab) -> List<Text> { tab.texts(css(".score dd")) }

// Holds → for 30 ticks, jumps, and flies for 20. The arrow is still held.
fn jump_from_first_bracket(tab: BrowserTab) {
  tab.key_down("right")
  wait_for_tick(tab, 30)
  tab.press("space")
  wait_for_tick(tab, 50)
  expect tab.count(css("#spark.flying")) == 1
}

test "↓ does nothing before the first move, and then goes back for a run-up as the advice says" {
  tab = start_game("Mam", "a")
  tab.press("down")
  wait(5s)
  expect spark_at(tab).x == -274.0 and score(tab) == ["a", "2", "0.0"]

  tab.key_down("right")
  wait_for_tick(tab, 60)
  expect spark_at(tab) == Point { x: -94.0, y: -110.0 } and score(tab) == ["a", "2", "1.0"]

  // With → still held, a jump from here reaches the m, and a green line never sends a player back.
  expect status(tab) == "Jump now, while the line is green."
  tab.key_up("right")
  expect status(tab) == "You've run out of room. Press ↓ to go back for a run-up."
  tab.press("down")
  wait_for_tick(tab, 61)
  expect_to_rest_at(tab, first_brackets_left_end)
  expect score(tab) == ["a", "2", "1.3"]
}

test "S takes back a jump from a bracket" {
  tab = start_game("Mam", "a")
  jump_from_first_bracket(tab)
  tab.key_up("right")
  tab.press("s")
  wait_for_tick(tab, 51)
  expect_to_rest_at(tab, first_brackets_left_end)
  expect tubes(tab, ".lit") == "mam" and score(tab)[1] == "2"
}

test "a key that's kept down goes back once, the arrow stays held, and each new press goes back" {
  tab = start_game("Mam", "a")
  jump_from_first_bracket(tab)
  for tick in [50, 150, 250] {
    tab.key_down("s")
    wait_for_tick(tab, tick + 1)
    expect spark_at(tab) == first_brackets_left_end
    for later in [20, 40, 60, 80, 100] {
      tab.key_repeat("s")
      wait_for_tick(tab, tick + later)
    }

    expect spark_at(tab) == Point { x: -94.0, y: -110.0 }
    tab.key_up("s")
  }
}

test "a jump that's pressed with ↓ is dropped, and the tube stays lit" {
  tab = start_game("Mam", "a")
  play_tape(tab, "r30R200")
  expect spark_at(tab).x > 180.0 and tab.count(css("#spark.flying")) == 0
  for key in each(["down", "space"], ["space", "down"]) { tab.press(key) }
  wait_for_tick(tab, 231)
  expect_to_rest_at(tab, Point { x: 16.4, y: -82.0 })
  expect tubes(tab, ".lit") == "mam" and score(tab)[1] == "2"
}

test "↓ goes to the start of the spark's own letter, and not of the word" {
  set_time_limit(120s)
  tab = start_game("Golden Horse Motel", "ghost")
  play_tape(tab, "r43R60s2r104")
  expect spark_at(tab).y < -100.0
  play_tape(tab, "e1")
  expect_to_rest_at(tab, Point { x: 274.0, y: -50.0 })
  expect tubes(tab, ":not(.lit)") == "o" and score(tab)[1] == "10"
}

test "↓ doesn't bring back a tube that was jumped from, or wait for the landing" {
  tab = start_game("Mam", "a")
  play_tape(tab, "r30R76R20f10")
  expect tab.count(css("#spark.flying")) == 1 and tubes(tab, ".lit") == "am"
  play_tape(tab, "r36R53")
  expect copied_query(tab).ends_with("&run=r30R76R20f46R53")
}

test "↓ changes nothing after a fall, during the page's run, or in the turn after that" {
  tab = start_game("Mam", "a")
  play_tape(tab, "r60R12s180")
  expect tab.is_visible("The spark fell")
  before = tab.screen()
  tab.press("down")
  wait(1s)
  expect tab.screen() == before and tab.count(css("#spark")) == 0

  tab.click("Show me")
  while tab.count(css("#spark")) == 1 {
    tab.press("down")
    wait(200ms)
  }

  expect status(tab).starts_with("The page took 3.8 seconds.")
  wait(1s)
  tab.click("My turn")
  play_tape(tab, mam_route)
  expect copied_query(tab) == mam_with(mam_route)
}

test "↓ with the first move is left out of the run that's sent and stored" {
  set_time_limit(120s)
  tab = start_game("Mam", "a")
  play_tape(tab, "f30R76R66R53")
  expect status(tab).starts_with("You burned it out in 3.8 seconds.")
  expect copied_query(tab) == "name=mam&lit=010&says=a&run=r30R76R66R53"
  expect tab.stored(:local, "best-times") == `{"seconds":{"mam/a":3.75}}`
  expect tab.stored(:local, "last-sign") == `"name=mam&lit=010&says=a"`
  for key in ["best-run/mam/a", "last-run"] { expect tab.stored(:local, key) == `"r30R76R66R53"` }

  tab.press("escape")
  tab.click("Your last sign")
  expect status(tab) == "It said “mam”, until you ran a spark along it."
  expect tab.texts(css(".panel button")) == ["Copy link", "Save picture", "Back to the menu"]
}
