import test_tabs { BrowserTab, css, open_tab, role, wait }
import ./point { Point }

// The sound is turned off, since it would move every test to Chromium.
pub fn open_motel(name: Str) -> BrowserTab {
  tab = open_tab("/")
  tab.click("Sound")
  tab.type("Motel name", name)
  wait(1s)
  tab
}

// Reads the sign's tubes that match a selector, such as ".lit", from left to right.
pub fn tubes(tab: BrowserTab, selector: Str) -> Text {
  var text = ""
  for place in 0..tab.count(css(".letter")) {
    tube = css("#letter-{place}{selector}")
    if tab.count(tube) == 1 { text.add(tab.attribute(tube, "data-letter") else "?") }
  }

  text
}

pub fn status(tab: BrowserTab) -> Text { tab.texts(css(".panel [role=status]")).join(" ") }

pub fn start_game(name: Str, message: Str) -> BrowserTab {
  tab = open_motel(name)
  tab.type("Your own message", message)
  tab.click("Light the spark")
  tab
}

pub fn spark_at(tab: BrowserTab) -> Point { position_of(tab, "#spark") }

pub fn position_of(tab: BrowserTab, selector: Str) -> Point {
  transform = tab.attribute(css(selector), "transform") else panic("it has no position")
  numbers = transform.replace("translate(", "").replace(")", "")
  [x, y] = numbers.words().list().filter_map(number => number.to_float())
    else panic("expected two numbers")
  Point { x, y }
}

// Runs to a high point, jumps, lets go of the arrow on passing x, and waits for the landing.
pub fn jump_past(tab: BrowserTab, x: F64) {
  tab.key_down("right")
  wait(500ms)
  for _ in 0..50 {
    if spark_at(tab).y <= -80.0 { break }
    wait(20ms)
  }

  tab.press("space")
  for _ in 0..100 {
    if tab.count(css("#spark")) == 0 or spark_at(tab).x >= x { break }
    wait(20ms)
  }

  tab.key_up("right")
  wait(1500ms)
}

// Returns a tape that wins "a" on "Mam". It taps ←, waits, and then takes 225 ticks to the star.
pub fn mam_run(ticks: Int, slow_ticks: Int = 0) -> Text {
  slow_wait = if slow_ticks == 0 { "" } else { "b{slow_ticks}" }
  "l1{slow_wait}s{ticks - slow_ticks - 226}r30R76R66R53"
}

// This burns the pink m and the a, and jumps over the blue m, in 4.3 seconds.
pub const stand_in_query = "name=mam&lit=001&says=m&run=r49R47s15r83R62"
