// Racing a friend's run, or one's own best, on the page.
import test_tabs { BrowserTab, becomes_true, css, wait }
import ./helpers {
  copied_query, expect_to_fit_phone, first_brackets_left_end, jump_past, open_link, play_tape,
  position_of, spark_at, start_game, start_race, status, tubes, wait_for_tick,
}
import ./point { Point }
import ./samples {
  going_back_run, mam_query, mam_route, mam_route_from_left_end, mam_run, mam_with, stand_in_query,
}

with test_tabs

const first_bracket = Point { x: -274.0, y: -110.0 }

// The letters are 188, 118 and 188 wide and 18 apart, and the star is 190 past them.
const star = Point { x: 720.0, y: -70.0 }

fn comparison(tab: BrowserTab) -> Text { tab.texts(css(".comparison")).join("") }

test "the rival waits for the first move, and each win is compared with the same rival" {
  set_time_limit(240s)
  tab = start_race(mam_query(510))
  wait(5s)
  expect spark_at(tab) == first_bracket and position_of(tab, "#rival") == first_bracket
  expect tab.texts(css("#clock")) == ["0.0"] and tab.texts(css("#rival")) == ["Friend"]

  for (ticks, expected) in [
    (510, "A dead heat."),
    (630, "Your friend was 2.0 seconds quicker."),
    (420, "You beat your friend by 1.5 seconds."),
  ] {
    play_tape(tab, mam_run(ticks))
    expect comparison(tab) == expected and copied_query(tab) == mam_query(ticks)
    expect_to_fit_phone(tab)
    tab.click("Start over")
    expect position_of(tab, "#rival") == first_bracket
  }
}

test "runs of the same time tie, with or without slow motion, and a tick less can show" {
  set_time_limit(240s)
  (plain, slowed) = (mam_run(507), mam_run(447, slow_ticks: 60))
  (friends, time, own, expected) = each(
    (plain, "8.5", slowed, "A dead heat."),
    (slowed, "8.5", plain, "A dead heat."),
    (mam_run(506), "8.4", plain, "Your friend was 0.1 seconds quicker."),
    (mam_run(506), "8.4", slowed, "Your friend was 0.1 seconds quicker."),
  )
  tab = open_link(mam_with(friends))
  expect tab.is_visible("Your friend took {time} seconds.")
  tab.click("Race it")
  play_tape(tab, own)
  expect comparison(tab) == expected
    and status(tab).starts_with("You burned it out in 8.5 seconds.")
}

test "a rival that finishes burns nothing and wins nothing, and the player's win is their own" {
  set_time_limit(240s)
  tab = start_race(mam_query(510))
  play_tape(tab, "l1s599")
  expect position_of(tab, "#rival") == star and tubes(tab, ".lit") == "mam"
  expect tab.texts(css(".score dd")) == ["a", "2", "10.0"] and tab.count(css(".star.lit")) == 0
  expect tab.stored_keys(:local) == ["menu", "sound"]

  play_tape(tab, "s375{mam_route}")
  expect status(tab).ends_with("Your best is 20.0 seconds.")
    and copied_query(tab) == mam_query(1200)
}

test "a rival with slow motion reaches the star at its own time, whatever the player's switch says" {
  set_time_limit(120s)
  tab = start_race(mam_query(480, slow_ticks: 120))
  if each(false, true) { tab.click("Slow motion") }
  tab.key_down("left")
  wait(9.5s)
  tab.set_frame_rate(100)
  expect becomes_true(1s, () => position_of(tab, "#rival") == star)
  expect tab.texts(css("#clock")) == ["10.0"]
}

// Waits until the clock is a fifth of a second short of a tick, and then watches every frame.
fn clock_when_rival_reaches_star(tab: BrowserTab, tick: Int) -> Text {
  wait_for_tick(tab, tick - 12)
  expect becomes_true(1s, () => position_of(tab, "#rival") == star)
  tab.texts(css("#clock"))[0]
}

test "a win that went back sets the best time and the last sign, and is raced as it was played" {
  set_time_limit(240s)
  sent = mam_with(going_back_run)
  tab = start_game("Mam", "a")
  play_tape(tab, going_back_run)
  expect status(tab).ends_with("Your best is 10.0 seconds.") and copied_query(tab) == sent
  tab.reload()
  tab.click("Your last sign")
  expect copied_query(tab) == sent
  tab.click("Back to the menu")

  for button in ["Race your best", "Race it"] {
    if button == "Race it" { tab.visit("/?{sent}") }
    tab.click(button)
    tab.key_down("left")
    wait_for_tick(tab, 50)
    expect position_of(tab, "#rival").x > -150.0 and position_of(tab, "#rival").y < -200.0
    wait_for_tick(tab, 52)
    expect position_of(tab, "#rival") == first_brackets_left_end
    expect clock_when_rival_reaches_star(tab, 600) == "10.0"
    tab.key_up("left")
  }
}

test "in a frame that falls just as a rival goes back, it hasn't gone yet" {
  set_time_limit(120s)
  tab = start_race(mam_with("r30R17f1{mam_route_from_left_end}"))
  tab.key_down("left")
  while tab.texts(css("#clock")) != ["0.8"] { wait(50ms) }
  expect position_of(tab, "#rival").y < -200.0
  wait(100ms)
  expect position_of(tab, "#rival").y == -110.0
}

test "a link from before going back keeps its time, and its rival runs on while the player goes back" {
  set_time_limit(120s)
  tab = open_link("name=mam&lit=010&says=a&run=l1s284r30R76R66R53")
  expect tab.is_visible("Your friend took 8.5 seconds.") and not tab.screen().contains("damaged")
  tab.click("Race it")
  play_tape(tab, "r60e1")
  expect spark_at(tab) == first_brackets_left_end
  expect clock_when_rival_reaches_star(tab, 510) == "8.5"
}

test "a lost run isn't compared, the rival sits out the page's run, and the menu ends the race" {
  set_time_limit(120s)
  tab = start_race(mam_query(510))
  tab.set_frame_rate(60)
  jump_past(tab, 50.0)
  tab.set_frame_rate(10)
  tab.press("space")
  wait(3s)
  expect tab.is_visible("The spark fell") and comparison(tab) == ""

  tab.click("Show me")
  expect tab.count(css("#rival")) == 0
  wait(5s)
  expect status(tab).starts_with("The page took") and comparison(tab) == ""
  tab.click("My turn")
  expect position_of(tab, "#rival") == first_bracket

  tab.press("escape")
  expect tab.value("Motel name") == "mam" and tab.value("Your own message") == "a"
  tab.click("Light the spark")
  expect tab.count(css("#spark")) == 1 and tab.count(css("#rival")) == 0
}

test "a stand-in's run is raced on the usual course, and Back returns to its sign" {
  tab = start_race(stand_in_query)
  expect tab.count(css(".needed")) == 1 and tab.count(css("#letter-0.needed")) == 1
  expect tab.count(css("#rival")) == 1
  tab.back()
  tab.click("Watch the run")
  expect tab.count(css("#spark")) == 1 and tab.count(css("#rival")) == 0
}
