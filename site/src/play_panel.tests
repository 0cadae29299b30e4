import random
import test_tabs { BrowserTab, css, wait }
import ./helpers { expect_to_fit, open_link, play_tape, start_game, status, wait_for_tick }

with test_tabs

test "whatever keys are pressed, the advice says to jump just while a jump's line is green" {
  set_time_limit(240s)
  (name, word) = each(("Bates Motel", "motel"), ("No Sun", "nu"), ("A Hill", "hil"))
  tab = start_game(name, word)
  tab.set_frame_rate(20)
  var dice = random.new(11), greens = 0
  for _ in 0..40 {
    key = ["right", "right", "right", "left", "x"][dice.below(5)]
    tab.key_down(key)
    for _ in 0..=dice.below(12) {
      wait(100ms)
      if tab.count(css("#spark")) == 0 { tab.press("r") }
      advice = status(tab)
      is_green = tab.count(css(".aim[data-landing=safe]")) == 1
      can_jump = tab.count(css("#spark.flying")) == 0
      expect advice.contains("Jump now") == (is_green and can_jump)
      if is_green {
        expect not advice.contains("back") and not advice.contains("behind")
        greens += 1
      }

      if dice.below(10) == 0 { tab.press("space") }
    }

    tab.key_up(key)
  }

  expect greens > 20
}

fn expect_score_to_fit_either_way_up(tab: BrowserTab) {
  for (width, height) in [(360, 640), (640, 360)] {
    tab.resize(width, height)
    expect_to_fit(tab, width, height)

    // Two lines of a caption would be 33 pixels high, and of a number at least 42.
    for box in tab.bounding_boxes(css(".score dt")) { expect box.height < 20.0 }
    for box in tab.bounding_boxes(css("#to-burn, #clock")) { expect box.height < 35.0 }
    expect not tab.overflows_horizontally(css(".score, .score *"))
    for box in tab.bounding_boxes(css("button")) {
      expect not box.overlaps(tab.bounding_box(css(".score")))
    }
  }
}

test "on a phone, a long message leaves the clock and its caption whole" {
  set_time_limit(240s)
  (name, message) = each<(Text, Text)>(
    ("Wagon Wheel Motor Inn", "wagon wheel motor in"),
    ("Golden Horse Motel", "old horse motel"),
    ("m".repeat(24), "m".repeat(23)),
  )
  tab = start_game(name, message)
  play_tape(tab, "l1")

  // All digits are equally wide, so 100.0 is as wide as 999.9.
  for (tick, time) in [(744, "12.4"), (6000, "100.0")] {
    wait_for_tick(tab, tick)
    expect tab.texts(css("#clock")) == [time]
    expect_score_to_fit_either_way_up(tab)
  }
}

test "on a phone, the score and the buttons fit, however the widest message is split into words" {
  set_time_limit(240s)
  tab = open_link("")
  for (first, second) in [
    (1, 1), (2, 2), (3, 3), (4, 4), (5, 5), (1, 7), (1, 9), (2, 8), (12, 12),
  ] {
    // Words of these two lengths take turns.
    var message = ""
    for place in 0..23 {
      if place > 0 and [0, first].has(place % (first + second)) { message.add(" ") }
      message.add("m")
    }

    tab.visit("/?name={"m".repeat(24)}&lit={"1".repeat(23)}0&says={message.replace(" ", "+")}")
    tab.click("Try this sign")
    tab.click("Light the spark")
    expect tab.texts(css(".target")) == [message]
    expect_score_to_fit_either_way_up(tab)
  }
}

test "the advice and the count tell of a blue letter that was jumped over" {
  tab = start_game("Soon", "n")
  play_tape(tab, "r42R70s40")
  expect status(tab) == "There's a blue letter still lit behind you."
  expect tab.texts(css("#to-burn")) == ["3"]
}
