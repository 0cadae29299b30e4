// Helpers for the tests that open the page. Those that need no page are in samples.tests.
import test_tabs { BrowserTab, css, open_tab, wait }
import ./point { Point }
import ./samples { moves_in }
import ./spark { Input, Steer }
import ./tape { Move }

// The sound is turned off, since it would move every test to Chromium.
pub fn open_motel(name: Str) -> BrowserTab {
  tab = open_tab("/")
  tab.click("Sound")
  tab.type("Motel name", name)
  wait(1s)
  tab
}

// Reads the sign's tubes that match a selector, such as ".lit", from left to right.
pub fn tubes(tab: BrowserTab, selector: Str) -> Text {
  var text = ""
  for place in 0..tab.count(css(".letter")) {
    tube = css("#letter-{place}{selector}")
    if tab.count(tube) == 1 { text.add(tab.attribute(tube, "data-letter") else "?") }
  }

  text
}

pub fn status(tab: BrowserTab) -> Text { tab.texts(css(".panel [role=status]")).join(" ") }

pub fn start_game(name: Str, message: Str) -> BrowserTab {
  tab = open_motel(name)
  tab.type("Your own message", message)
  tab.click("Light the spark")
  tab
}

pub const first_brackets_left_end = Point { x: -290.0, y: -110.0 }

pub fn spark_at(tab: BrowserTab) -> Point { position_of(tab, "#spark") }

pub fn expect_to_rest_at(tab: BrowserTab, point: Point) {
  for _ in 0..3 {
    expect spark_at(tab) == point and tab.count(css("#spark.flying")) == 0
    wait(100ms)
  }
}

pub fn position_of(tab: BrowserTab, selector: Str) -> Point {
  transform = tab.attribute(css(selector), "transform") else panic("it has no position")
  numbers = transform.replace("translate(", "").replace(")", "")
  [x, y] = numbers.words().list().filter_map(number => number.to_float())
    else panic("expected two numbers")
  Point { x, y }
}

// Runs to a high point, jumps, lets go of the arrow on passing x, and waits for the landing.
pub fn jump_past(tab: BrowserTab, x: F64) {
  tab.key_down("right")
  wait(500ms)
  for _ in 0..50 {
    if spark_at(tab).y <= -80.0 { break }
    wait(20ms)
  }

  tab.press("space")
  for _ in 0..100 {
    if tab.count(css("#spark")) == 0 or spark_at(tab).x >= x { break }
    wait(20ms)
  }

  tab.key_up("right")
  wait(1500ms)
}

// Opens a link in a browser other than the sender's.
pub fn open_link(query: Str) -> BrowserTab {
  tab = open_tab("/?{query}", browser: "friend")
  tab.click("Sound")
  tab
}

// Opens a link on a phone, and starts to race it.
pub fn start_race(query: Str) -> BrowserTab {
  tab = open_link(query)
  tab.resize(360, 640)
  tab.set_frame_rate(10)
  tab.click("Race it")
  tab
}

pub fn copied_query(tab: BrowserTab) -> Text {
  wait(1s)
  tab.click("Copy link")
  tab.copied()?.cut('?').1 else panic("no link was copied")
}

// Presses the keys and the switch of a tape, each on its very tick.
pub fn play_tape(tab: BrowserTab, text: Str) {
  moves = moves_in(text)
  start = ticks_played(tab) else panic("no game is running")
  var steer = Steer.still, is_slow = false
  for i, move in moves {
    if move == Move { input: Input { steer }, is_slow } { continue }
    wait_for_tick(tab, start + i)
    if move.is_slow != is_slow { tab.click("Slow motion") }
    if key_for(steer) is some(key) { tab.key_up(key) }
    if key_for(move.input.steer) is some(key) { tab.key_down(key) }
    if move.input.jumps { tab.press("space") }
    if move.input.asks_to_go_back { tab.press("down") }
    (steer, is_slow) = (move.input.steer, move.is_slow)
  }

  wait_for_tick(tab, start + moves.size)
  if key_for(steer) is some(key) { tab.key_up(key) }
}

table key_for(steer: Steer) -> Str? {
  :back    => "left"
  :still   => none
  :forward => "right"
}

// The spark's rays turn by 7 degrees in each tick.
fn ticks_played(tab: BrowserTab) -> Int? {
  if tab.count(css("#spark")) == 0 { return none }
  turn = try tab.attribute(css("#spark .rays"), "transform")
  (try turn.replace("rotate(", "").replace(")", "").to_int()) / 7
}

// Long frames get close cheaply, and short ones, with a tick at most in each, don't overshoot.
pub fn wait_for_tick(tab: BrowserTab, tick: Int) {
  long_frames = (tick - (ticks_played(tab) else return)) / 6 - 3
  if long_frames > 0 {
    tab.set_frame_rate(10)
    wait(100ms * long_frames)
  }

  tab.set_frame_rate(100)
  if long_frames > 0 { wait(100ms) }
  while ticks_played(tab) is some(now) and now < tick { wait(max(10ms, 16ms * (tick - now - 1))) }
}

pub fn all_stored(tab: BrowserTab) -> List<Text?> {
  tab.stored_keys(:local).map(key => tab.stored(:local, key))
}

// The window has to be of this size already.
pub fn expect_to_fit(tab: BrowserTab, width: Int, height: Int) {
  expect tab.bounding_box(css("main")).height <= F64(height)
    and not tab.overflows_horizontally(css("html"))
  for box in tab.bounding_boxes(css("button")) {
    expect box.x >= 0.0 and box.x + box.width <= F64(width) and box.y + box.height <= F64(height)
  }
}

// This is for an upright phone, where the heading also has to stay clear of the sign.
pub fn expect_to_fit_phone(tab: BrowserTab) {
  expect_to_fit(tab, 360, 640)
  expect not tab.bounding_box(css(".masthead")).overlaps(tab.bounding_box(css(".rim")))
}
