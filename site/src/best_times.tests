import test_tabs { BrowserTab, css, wait }
import ./helpers { copied_query, jump_past, open_motel, play_tape, start_game, status }
import ./samples { mam_picture, mam_query, mam_route, mam_run, offer_of }

with test_tabs

// Wins "a" from "Mam" after dawdling on the first letter, and returns the time that the page gives.
fn win(tab: BrowserTab, dawdle: Duration) -> Text {
  jump_past(tab, 50.0)
  wait(dawdle)
  jump_past(tab, 340.0)
  jump_past(tab, 900.0)
  rest = status(tab).strip_prefix("You burned it out in ") else panic("the game wasn't won")
  rest.cut(' ').0
}

test "the quickest of three wins is kept, for that word alone" {
  set_time_limit(120s)
  tab = start_game("Mam", "a")
  _ = win(tab, 2s)
  tab.press("r")
  quickest = win(tab, 0s)
  tab.press("r")
  expect win(tab, 1s) != quickest
  expect status(tab).ends_with("Your best is {quickest} seconds.")

  tab.reload()
  tab.type("Motel name", "Mam")
  tab.type("Your own message", "a")
  expect status(tab).ends_with("Your best is {quickest} seconds.")
  tab.type("Your own message", "am")
  expect tab.count(css(".best")) == 0
}

test "neither the page's own run nor a wrong word sets a time" {
  tab = start_game("Ns", "n")
  jump_past(tab, 0.0)
  jump_past(tab, 500.0)
  tab.click("Show me")
  wait(10s)
  expect tab.is_visible("The sign says “n”") and tab.count(css(".best")) == 0
}

test "a fall that leaves the word can be shared, but sets no time" {
  tab = start_game("M a", "a")
  jump_past(tab, 50.0)
  tab.press("space")
  wait(2s)
  expect tab.is_visible("The sign says “a”") and tab.is_visible("Copy link")
  expect status(tab) == "That's the word, but the spark fell. Reach the star to set a time."
}

fn key_for(name: Str, word: Str) -> Text { key_of(offer_of(name, word).value) }

test "two offers share a best time just when they share a course" {
  expect key_for("Mam", "am") == key_for("mam", "a m")
  expect key_for("Mam", "am") != key_for("Ham", "am")
  expect key_for("Mam", "am") != key_for("M am", "am")
}

test "a tick less is a new best, and a tie changes nothing, however the old time was rounded" {
  before = BestTimes {
    seconds: Map.of(["mam/a"], key => (key, each(8.549999999, 8.55, 8.550000001))),
  }

  var times = copy before
  for beats in [514, 513] {
    expect not times.improve("mam/a", Time { beats }) and times == before
  }

  expect times.improve("mam/a", Time { beats: 512 }) and times.best("mam/a") == Time { beats: 512 }
}

// Opens the menu at "a" on "Mam", in a browser that has a best time for it.
fn open_with_best(seconds: F64) -> BrowserTab {
  tab = open_motel("Mam")
  tab.type("Your own message", "a")
  tab.store(:local, "best-times", `{"seconds":{"mam/a":` + "{seconds}}}")
  tab.reload()
  tab
}

test "the best run is raced, while the last sign sends the latest" {
  set_time_limit(240s)
  tab = start_game("Mam", "a")
  play_tape(tab, mam_run(510))
  tab.press("r")
  play_tape(tab, mam_run(630))
  tab.reload()
  tab.click("Your last sign")
  expect copied_query(tab) == mam_query(630)
  tab.click("Back to the menu")

  tab.click("Race your best")
  expect tab.texts(css("#rival")) == ["Your best"]
  for _ in 0..2 {
    play_tape(tab, mam_run(240))
    expect status(tab).ends_with("You beat your best by 4.5 seconds. Your best is 4.0 seconds.")
    tab.press("r")
  }
}

// The page stored just these for this win, before there was a key to go back.
test "a best run from before going back can still be raced" {
  tab = open_with_best(8.500000000000002)
  tab.store(:local, "best-run/mam/a", `"l1s284r30R76R66R53"`)
  expect tab.is_visible("Race your best") and status(tab).ends_with("Your best is 8.5 seconds.")
}

test "the page's own moves show the page's own time" {
  tab = start_game("Mam", "a")
  play_tape(tab, mam_route)
  expect status(tab)
    == "You burned it out in 3.8 seconds. The page takes 3.8. Your best is 3.8 seconds."
}

// The page stored just these for this win, when its clock was a sum of fractions.
test "a best time that was stored a hair short is shown, raced and tied as the time that it was" {
  set_time_limit(120s)
  tab = open_with_best(3.7499999999999916)
  tab.store(:local, "best-run/mam/a", `"r30R76R66R53"`)
  stored = tab.stored(:local, "best-times")
  expect status(tab).ends_with("Your best is 3.8 seconds.")
  tab.click("Race your best")
  play_tape(tab, mam_route)
  expect status(tab).ends_with("A dead heat. Your best is 3.8 seconds.")
  expect tab.stored(:local, "best-times") == stored
}

test "an old best time has no run until it's beaten" {
  set_time_limit(120s)
  tab = open_with_best(6.0)
  for (ticks, best, has_run) in [(510, "6.0", false), (360, "6.0", false), (300, "5.0", true)] {
    tab.click("Light the spark")
    play_tape(tab, mam_run(ticks))
    tab.press("escape")
    expect status(tab).ends_with("Your best is {best} seconds.")
    expect tab.is_visible("Race your best") == has_run
  }

  for message in ["am", "a"] {
    tab.type("Your own message", message)
    expect tab.is_visible("Race your best") == (message == "a")
  }
}

test "a win of over five minutes sets its time and its sign, but its run isn't kept" {
  set_time_limit(480s)
  tab = start_game("Mam", "a")
  play_tape(tab, "l1b8999")
  tab.click("Slow motion")
  play_tape(tab, "s376{mam_route}")
  expect status(tab).ends_with("Your best is 310.0 seconds.")
  expect copied_query(tab) == mam_picture and tab.screen().contains("only the picture")

  tab.reload()
  expect status(tab).ends_with("310.0 seconds.") and not tab.is_visible("Race your best")
  tab.click("Your last sign")
  expect copied_query(tab) == mam_picture and tab.screen().contains("only the picture")
}

fn seconds_of(run: Str) -> F64 {
  Recording.read(run, offer_of("Mam", "a"))?.game.time().seconds() else panic("no win")
}

test "a new best that won't fit in a link removes the older run" {
  set_time_limit(240s)
  tab = open_with_best(seconds_of(mam_run(3600)))
  tab.store(:local, "best-run/mam/a", "\"{mam_run(3600)}\"")
  expect tab.is_visible("Race your best")
  tab.click("Light the spark")
  for _ in 0..500 {
    tab.key_down("left")
    wait(20ms)
    tab.key_up("left")
    wait(20ms)
  }

  time = win(tab, 0s)
  tab.press("escape")
  expect status(tab).ends_with("Your best is {time} seconds.")
    and not tab.is_visible("Race your best")
  expect tab.stored(:local, "best-run/mam/a") is none
}

test "a stored run that's damaged, or has another time, costs only that run" {
  tab = open_with_best(seconds_of(mam_run(510)))
  tab.store(:local, "best-run/mam/a", "\"{mam_run(510)}\"")
  expect tab.is_visible("Race your best")
  tab.store(:local, "best-run/mam/a", each<Text>("\"{mam_run(511)}\"", `"l1s284r30"`, `"l1`, "7"))
  tab.reload()
  expect status(tab).ends_with("Your best is 8.5 seconds.") and not tab.is_visible("Race your best")
}
