import test_tabs { BrowserTab, becomes_true, css, wait }
import ./helpers { jump_past, play_tape, position_of, spark_at, start_game, status, tubes }

with test_tabs

fn mark(tab: BrowserTab, name: Str) -> F64 {
  tab.attribute(css(".aim circle"), name)?.to_float() else panic("the aim has no mark")
}

test "the spark comes down where the aim says, and its color tells what's there" {
  set_time_limit(120s)
  (message, landing) = each(("s", "safe"), ("n", "on_needed"))
  tab = start_game("Ns", message)
  tab.key_down("right")
  wait(2s)
  expect tab.attribute(css(".aim"), "data-landing") == landing
  (x, y) = (mark(tab, "cx"), mark(tab, "cy"))
  tab.press("space")
  wait(100ms)
  while status(tab).starts_with("Steer in the air") { wait(5ms) }
  expect (spark_at(tab).x - x).hypot(spark_at(tab).y - y) < 30.0
}

test "whichever arrow is held, if any, a jump ends at the aim's mark" {
  set_time_limit(120s)
  tab = start_game("M on", "n")
  if each(false, true) { jump_past(tab, 50.0) }
  tab.key_down("right")
  wait(each(0ms, 300ms))
  tab.key_up("right")
  for key in each(List<Text>(), ["left"], ["right"]) { tab.key_down(key) }
  wait(50ms)

  end = Point { x: mark(tab, "cx"), y: mark(tab, "cy") }
  tab.press("space")
  wait(100ms)
  var last_seen = spark_at(tab)
  while tab.count(css("#spark.flying")) == 1 {
    last_seen = spark_at(tab)
    wait(5ms)
  }

  // It's drawn up to two ticks behind, and can fall 15 in each.
  expect last_seen.distance(end) < 35.0
}

test "the aim warns of a jump into nothing" {
  tab = start_game("Ns", "s")
  jump_past(tab, 0.0)
  tab.key_down("right")
  wait(3s)
  tab.key_up("right")
  tab.press("space")
  tab.key_down("left")
  wait(100ms)
  expect tab.attribute(css(".aim"), "data-landing") == "nowhere"
}

test "there's no aim where the spark can just keep running" {
  tab = start_game("Nos", "s")
  expect tab.count(css(".aim")) == 1
  jump_past(tab, 0.0)
  expect tab.count(css(".aim")) == 0
}

test "the aim isn't green for a jump that skips a blue letter" {
  tab = start_game("Soon", "n")
  tab.key_down("right")
  wait(700ms)
  tab.press("space")
  while spark_at(tab).x < 100.0 { wait(20ms) }
  expect tab.attribute(css(".aim"), "data-landing") == "too_far"
  expect tab.count(css(".let-go")) == 0
}

test "a jump that would overshoot shows where to let go, and then ends at the aim's mark" {
  tab = start_game("Soon", "n")
  tab.key_down("right")
  wait(700ms)
  expect tab.attribute(css(".aim"), "data-landing") == "safe"
  expect status(tab) == "Jump now, and let go of the arrow at the white mark."
  (white_mark, x, y) = (position_of(tab, ".let-go"), mark(tab, "cx"), mark(tab, "cy"))
  tab.press("space")
  wait(50ms)
  while status(tab) == "Steer in the air as far as the white mark." { wait(10ms) }
  expect status(tab) == "Let go now!" and spark_at(tab).distance(white_mark) < 15.0
  tab.key_up("right")
  expect (mark(tab, "cx"), mark(tab, "cy")) == (x, y)
  while status(tab) == "Steer in the air just as you are now." { wait(10ms) }
  expect spark_at(tab).distance(Point { x, y }) < 30.0 and status(tab).starts_with("Keep running.")
}

test "the aim isn't green for a jump from a standstill that ends in a fall" {
  tab = start_game("I on", "n")
  jump_past(tab, 0.0)
  landing = tab.attribute(css(".aim"), "data-landing")
  tab.press("space")
  wait(3s)
  expect tab.is_visible("The spark fell")
  expect landing == "nowhere"
}

test "at the end of a bracket, a green line comes with the advice to jump" {
  tab = start_game("Bates Motel", "motel")
  tab.key_down("right")
  wait(3s)
  expect tab.attribute(css(".aim"), "data-landing") == "safe"
  expect status(tab).starts_with("Jump now")
  tab.press("space")
  while spark_at(tab).x < 0.0 or status(tab).starts_with("Steer in the air") { wait(20ms) }
  expect spark_at(tab).x < 122.0 and status(tab).starts_with("Keep running.")
  while tubes(tab, ".lit") == "batesmotel" { wait(100ms) }
  expect tubes(tab, ".lit") == "atesmotel"
}

test "at the end of a bracket, a red line comes with the advice to go back" {
  tab = start_game("Golden Horse Motel", "ghost")
  tab.key_down("right")
  wait(3s)
  expect tab.attribute(css(".aim"), "data-landing") == "on_needed" and mark(tab, "cx") < 116.0
  expect status(tab) == "You've run out of room. Press ↓ to go back for a run-up."
}

// Jumps, and reads the line's color and the advice in every tick until the spark has landed.
fn expect_jump_to_stay(tab: BrowserTab, landing: Str, advice: Str) {
  expect tab.attribute(css(".aim"), "data-landing") == landing
  tab.set_frame_rate(100)
  tab.press("space")
  expect becomes_true(1s, () => tab.count(css("#spark.flying")) == 1)
  while tab.count(css("#spark.flying")) == 1 {
    expect tab.attribute(css(".aim"), "data-landing") == landing and status(tab) == advice
    wait(10ms)
  }

  wait(30ms)
}

test "a jump back to an earlier bracket stays gray in the air" {
  tab = start_game("Mam", "a")
  play_tape(tab, "r30R46s30e1")
  tab.key_down("left")
  expect_jump_to_stay(tab, "nowhere", "Steer in the air, or let go to drop.")
  expect spark_at(tab).x < -90.0 and spark_at(tab).y == -110.0
}

test "a hop on the spot stays gray in the air, and a good jump stays green" {
  tab = start_game("Mam", "a")
  expect_jump_to_stay(tab, "nowhere", "Steer in the air, or let go to drop.")
  expect spark_at(tab) == Point { x: -274.0, y: -110.0 }

  tab.press("r")
  play_tape(tab, "r30")
  tab.key_down("right")
  expect_jump_to_stay(tab, "safe", "Steer in the air just as you are now.")
  expect 0.0 < spark_at(tab).x < 188.0 and tubes(tab, ".lit") == "mam"
}
