import test_tabs { BrowserTab, css, wait }
import ./helpers { jump_past, spark_at, start_game }

with test_tabs

test "one thumb runs while the other jumps" {
  tab = start_game("Mam", "a")
  tab.finger_down("Run on", 10.0, 10.0)
  wait(700ms)
  tab.finger_down("Jump", 10.0, 10.0, finger: 2)
  tab.finger_up(finger: 2)
  wait(600ms)
  expect spark_at(tab).x > 0.0 and spark_at(tab).y < -200.0
}

test "a touch that's canceled stops the spark" {
  tab = start_game("Mam", "a")
  tab.finger_down("Run on", 10.0, 10.0)
  wait(200ms)
  tab.cancel_touch()
  wait(2s)
  expect -274.0 < spark_at(tab).x < -200.0
}

test "a press that slides off its button still ends" {
  tab = start_game("Mam", "a")
  tab.point_at("Run on", 10.0, 10.0)
  tab.pointer_down()
  wait(200ms)
  tab.point_at(css("#stage"), 50.0, 100.0)
  tab.pointer_up()
  wait(2s)
  expect -274.0 < spark_at(tab).x < -200.0
}

test "the sign and the controls fit on a phone, either way up" {
  (width, height) = each((360, 640), (740, 360))
  tab = start_game("Golden Horse Motel", "ghost")
  tab.resize(width, height)
  expect not tab.overflows_horizontally(css("html"))
  expect tab.bounding_box(css("main")).height <= F64(height)
}

// Stops within a tenth of a second of the spark's reaching the star.
fn win_s_from_ns(tab: BrowserTab) {
  jump_past(tab, 0.0)
  tab.key_down("right")
  wait(500ms)
  while spark_at(tab).y > -80.0 { wait(20ms) }
  tab.press("space")
  while tab.count(css("#spark")) == 1 { wait(100ms) }
}

test "no tap on the pad that comes just too late wipes the finished sign" {
  set_time_limit(240s)
  (width, height) = each((360, 640), (740, 360), (1024, 768))
  tab = start_game("Ns", "s")
  tab.resize(width, height)
  buttons = ["Run back", "Run on", "Jump"].map(label => tab.bounding_box(label))
  win_s_from_ns(tab)
  for _ in 0..2 {
    for button in buttons {
      tab.finger_down(css("main"), button.x + button.width / 2.0, button.y + button.height / 2.0)
      tab.finger_up()
      expect tab.is_visible("The sign says “s”")
    }

    wait(500ms)
  }

  tab.tap("Change the sign")
  expect tab.is_visible("Light the spark")
}
