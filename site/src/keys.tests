// Other keyboard layouts are in test/keyboard_layouts.mjs, and ↓ is in going_back.tests.
import test_tabs { css, wait }
import ./helpers { jump_past, open_motel, spark_at, start_game, status, tubes }

with test_tabs

test "a jump key that's held down doesn't jump again" {
  tab = start_game("Ma", "a")
  tab.key_down("space")
  wait(300ms)
  expect spark_at(tab).y < -200.0
  wait(1s)
  tab.key_repeat("space")
  wait(300ms)
  expect spark_at(tab).y == -110.0
}

test "the other keys run and jump too" {
  tab = start_game("Ma", "a")
  tab.key_down("d")
  wait(2s)
  expect spark_at(tab).x == -94.0
  tab.key_down("a")
  wait(2s)
  tab.press(each("w", "up"))
  wait(300ms)
  expect spark_at(tab).x == -290.0 and spark_at(tab).y < -200.0
}

test "letting go of one arrow leaves the other held" {
  tab = start_game("Ma", "a")
  tab.key_down("right")
  tab.key_down("left")
  wait(1s)
  expect spark_at(tab).x == -290.0
  tab.key_up("left")
  wait(2s)
  expect spark_at(tab).x == -94.0
}

test "leaving the window lets go of the keys" {
  tab = start_game("Ma", "a")
  tab.key_down("right")
  wait(200ms)
  tab.hide()
  tab.show()
  wait(2s)
  expect -274.0 < spark_at(tab).x < -200.0
}

test "Escape goes back to the menu in the middle of a jump, where the game's keys do nothing" {
  tab = start_game("Ma", "a")
  jump_past(tab, 50.0)
  tab.press("space")
  wait(100ms)
  tab.press("escape")
  tab.press("r")
  expect tab.value("Motel name") == "Ma" and tubes(tab, ".lit") == "ma"
  expect tab.count(css("#spark")) == 0
}

test "keys don't disturb the page's run, but the player can take a turn" {
  tab = open_motel("Motel")
  tab.click("Show me")
  tab.key_down("left")
  tab.press("space")
  wait(10s)
  tab.key_up("left")
  expect tubes(tab, ".lit") == "mote" and status(tab).starts_with("The page took")
  tab.click("My turn")
  wait(2s)
  expect tubes(tab, ".lit") == "motel" and spark_at(tab).x == -274.0
}
