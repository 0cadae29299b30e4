// Watching the run that came in a friend's link.
import test_tabs { BrowserTab, css, wait }
import ./helpers {
  all_stored, first_brackets_left_end, open_link, spark_at, status, tubes, wait_for_tick,
}
import ./samples { going_back_run, mam_query, mam_with, stand_in_query }

with test_tabs

fn is_friends_sign_up(tab: BrowserTab) -> Bool {
  tab.is_visible("Watch the run") and tubes(tab, ".lit") == "a" and tab.count(css("#spark")) == 0
}

test "watching burns a freshly lit sign in the sender's time, and changes nothing that's remembered" {
  set_time_limit(120s)
  tab = open_link(mam_query(510))
  before = all_stored(tab)
  tab.set_frame_rate(20)
  tab.click("Watch the run")
  began = Clock.now()
  var readings = List<Text>()
  while not is_friends_sign_up(tab) {
    if readings.last() != tubes(tab, ".lit") { readings.push(tubes(tab, ".lit")) }
    wait(100ms)
  }

  expect readings == ["mam", "am", "a"] and 8.5s <= Clock.now() - began <= 8.6s
  tab.click("Make your own")
  expect tab.value("Motel name") == "Golden Horse Motel" and not tab.is_visible("Your last sign")
  expect all_stored(tab) == before
  tab.type("Motel name", "Mam")
  tab.type("Your own message", "a")
  expect tab.is_enabled("Light the spark") and tab.count(css(".best")) == 0
}

test "a run keeps its own slow motion, whatever the viewer's switch says" {
  set_time_limit(120s)
  tab = open_link(mam_query(480, slow_ticks: 120))
  if each(false, true) { tab.click("Slow motion") }
  tab.set_frame_rate(20)
  tab.click("Watch the run")
  wait(9.95s)
  expect tab.count(css("#spark")) == 1
  wait(200ms)
  expect is_friends_sign_up(tab)
}

test "Esc or the button stops the watching, and no other key disturbs it" {
  set_time_limit(120s)
  tab = open_link(mam_query(230))
  tab.set_frame_rate(10)
  tab.click("Watch the run")
  tab.key_down("left")
  for key in ["space", "r"] { tab.press(key) }
  wait(2.5s)
  expect tubes(tab, ".lit") == "am" and tab.count(css(".panel button")) == 1
  if each(false, true) { tab.press("escape") } else { tab.click("Back to the sign") }
  expect is_friends_sign_up(tab)
}

test "a run that went back is watched as it was played, whenever the viewer presses ↓" {
  set_time_limit(120s)
  tab = open_link(mam_with(going_back_run))
  expect tab.is_visible("Your friend took 10.0 seconds.")
  tab.click("Watch the run")
  began = Clock.now()
  wait_for_tick(tab, 40)
  tab.press("down")
  wait_for_tick(tab, 50)
  expect tab.count(css("#spark.flying")) == 1 and spark_at(tab).x > -150.0
  wait_for_tick(tab, 51)
  expect spark_at(tab) == first_brackets_left_end

  tab.set_frame_rate(20)
  while not is_friends_sign_up(tab) {
    tab.press("down")
    wait(100ms)
  }

  expect 10s <= Clock.now() - began <= 10.2s
}

test "a stand-in's run is watched on the course that it was made on" {
  tab = open_link(stand_in_query)
  tab.set_frame_rate(10)
  tab.click("Watch the run")
  expect tab.count(css("#letter-0.needed")) == 1 and tab.count(css(".bracket")) == 2
  wait(4.1s)
  expect tubes(tab, ".lit:not(.needed)") == "m" and tubes(tab, ".lit.needed") == ""
  wait(1s)
  expect tab.is_visible("Watch the run") and tab.count(css("#letter-2.lit.needed")) == 1
}

test "leaving the link by the browser's buttons stops the watching" {
  tab = open_link(mam_query(510))
  tab.click("Make your own")
  tab.back()
  tab.click("Watch the run")
  tab.forward()
  expect tab.is_visible("Light the spark") and tab.count(css("#spark")) == 0
}

test "a friend's run is watched with no line or pad, and then its sign doesn't burn down again" {
  set_time_limit(120s)
  tab = open_link(
    "name=golden+horse+motel&lit=1000001101000100&says=ghost"
      + "&run=r43R60s2r290R38s6r1s1r9R56s6r1s5r14R48s2r1s4r5R166R32s1r1s28r50R36s16r1s2"
  )
  expect status(tab) == "It said “golden horse motel”, until someone ran a spark along it."
  expect tab.is_visible("Your friend took 15.4 seconds.") and tab.count(css("main.received")) == 1
  tab.set_frame_rate(10)
  tab.click("Watch the run")
  while tab.count(css("#spark")) == 1 {
    expect status(tab) == "This is your friend's run." and tab.count(css(".aim, .pad")) == 0
    expect tab.count(css(".panel button")) == 1 and tab.is_visible("Back to the sign")
    wait(500ms)
  }

  expect tubes(tab, ".lit") == "ghost" and tab.count(css("main.finished:not(.received)")) == 1
}
