import test_tabs { BrowserTab, css, open_blank_tab, wait }
import ./helpers {
  expect_to_fit, expect_to_rest_at, first_brackets_left_end, jump_past, play_tape, spark_at,
  start_game, status, wait_for_tick,
}
import ./point { Point }

with test_tabs

test "one thumb runs while the other jumps" {
  set_time_limit(120s)
  tab = start_game("Mam", "a")
  tab.finger_down("Run on", 10.0, 10.0)
  wait(700ms)
  tab.finger_down("Jump", 10.0, 10.0, finger: 2)
  tab.finger_up(finger: 2)
  wait(600ms)
  expect spark_at(tab).x > 0.0 and spark_at(tab).y < -200.0
}

test "one thumb runs on while the other goes back, just once however long it stays down" {
  set_time_limit(120s)
  tab = start_game("Mam", "a")
  tab.finger_down("Run on", 10.0, 10.0)
  wait_for_tick(tab, 30)
  tab.finger_down("Back for a run-up", 10.0, 10.0, finger: 2)
  wait_for_tick(tab, 31)
  expect spark_at(tab) == first_brackets_left_end
  wait_for_tick(tab, 100)
  expect spark_at(tab).x == -94.0
}

test "on a small phone, a tap in midair goes back to the bracket, and the run can still be won" {
  set_time_limit(240s)
  tab = open_blank_tab()
  tab.add_touch_screen()
  tab.resize(360, 640)
  tab.visit("/")
  tab.tap("Sound")
  tab.type("Your own message", "ghost")
  tab.tap("Light the spark")
  for box in tab.bounding_boxes(css(".pad button")) {
    expect box.width >= 44.0 and box.x >= 0.0 and box.x + box.width <= 360.0
    expect box.height >= 44.0 and box.y + box.height <= 640.0
  }

  // This burns "olden", lands on the bracket above the h, and jumps from it.
  play_tape(tab, "r43R60s2r290R38s6r1s1r9R20")
  expect tab.count(css("#spark.flying")) == 1
  tab.tap("Back for a run-up")
  wait_for_tick(tab, 471)
  expect_to_rest_at(tab, Point { x: 879.5, y: -238.2 })
  expect tab.texts(css("#to-burn")) == ["6"]
  play_tape(tab, "r22R56s6r1s5r14R48s2r1s4r5R166R32s1r1s28r50R36s16r1s2")
  expect tab.is_visible("The sign says “ghost”") and status(tab).starts_with("You burned it out in")
}

test "a touch that's canceled stops the spark" {
  set_time_limit(120s)
  tab = start_game("Mam", "a")
  tab.finger_down("Run on", 10.0, 10.0)
  wait(200ms)
  tab.cancel_touch()
  wait(2s)
  expect -274.0 < spark_at(tab).x < -200.0
}

test "a press that slides off its button still ends" {
  set_time_limit(120s)
  tab = start_game("Mam", "a")
  tab.point_at("Run on", 10.0, 10.0)
  tab.pointer_down()
  wait(200ms)
  tab.point_at(css("#stage"), 50.0, 100.0)
  tab.pointer_up()
  wait(2s)
  expect -274.0 < spark_at(tab).x < -200.0
}

test "the sign and the controls fit on a phone, either way up" {
  set_time_limit(120s)
  (width, height) = each((360, 640), (740, 360))
  tab = start_game("Golden Horse Motel", "ghost")
  tab.resize(width, height)
  expect_to_fit(tab, width, height)
}

test "the pad keeps its margin, and Jump's label stays on its button" {
  set_time_limit(120s)
  tab = start_game("Mam", "a")
  for width in [320, 360, 640, 1100] {
    tab.resize(width, 640)
    jump = tab.bounding_box("Jump")
    expect jump.x + jump.width <= F64(width - 16) and not tab.overflows_horizontally("Jump")
  }
}

// Stops within a tenth of a second of the spark's reaching the star.
fn win_s_from_ns(tab: BrowserTab) {
  jump_past(tab, 0.0)
  tab.key_down("right")
  wait(500ms)
  while spark_at(tab).y > -80.0 { wait(20ms) }
  tab.press("space")
  while tab.count(css("#spark")) == 1 { wait(100ms) }
}

test "no tap on the pad that comes just too late wipes the finished sign" {
  set_time_limit(240s)
  (width, height) = each((360, 640), (740, 360), (1024, 768))
  tab = start_game("Ns", "s")
  tab.resize(width, height)
  buttons =
    ["Run back", "Run on", "Back for a run-up", "Jump"].map(label => tab.bounding_box(label))
  win_s_from_ns(tab)
  for _ in 0..2 {
    for button in buttons {
      tab.finger_down(css("main"), button.x + button.width / 2.0, button.y + button.height / 2.0)
      tab.finger_up()
      expect tab.is_visible("The sign says “s”")
    }

    wait(500ms)
  }

  tab.tap("Change the sign")
  expect tab.is_visible("Light the spark")
}
