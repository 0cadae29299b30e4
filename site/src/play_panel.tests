import random
import test_tabs { css, wait }
import ./helpers { start_game, status }

with test_tabs

test "whatever keys are pressed, the advice says to jump just while a jump's line is green" {
  set_time_limit(240s)
  (name, word) = each(("Bates Motel", "motel"), ("No Sun", "nu"), ("A Hill", "hil"))
  tab = start_game(name, word)
  tab.set_frame_rate(20)
  var dice = random.new(11), greens = 0
  for _ in 0..40 {
    key = ["right", "right", "right", "left", "x"][dice.below(5)]
    tab.key_down(key)
    for _ in 0..=dice.below(12) {
      wait(100ms)
      if tab.count(css("#spark")) == 0 { tab.press("r") }
      advice = status(tab)
      is_green = tab.count(css(".aim[data-landing=safe]")) == 1
      can_jump = tab.count(css("#spark.flying")) == 0
      expect advice.contains("Jump now") == (is_green and can_jump)
      if is_green {
        expect not advice.contains("back") and not advice.contains("behind")
        greens += 1
      }

      if dice.below(10) == 0 { tab.press("space") }
    }

    tab.key_up(key)
  }

  expect greens > 20
}
