import test_tabs { BrowserTab, css, wait }
import ./helpers {
  expect_to_fit_phone, first_brackets_left_end, jump_past, open_motel, play_tape, spark_at,
  start_game, status, wait_for_tick,
}
import ./link { Link }
import ./point { Point }
import ./samples { as_moves, offer_of, played }

with test_tabs

fn numbers_in(text: Str) -> List<F64> {
  spaced = text.replace("M", " ").replace("L", " ")
  spaced.words().list().filter_map(number => number.to_float())
}

fn sees(tab: BrowserTab, point: Point) -> Bool {
  [left, top, width, height] = numbers_in(tab.attribute(css("#scene"), "viewBox") else "")
    else panic("the scene has no viewBox")
  left < point.x < left + width and top < point.y < top + height
}

test "the camera keeps the spark in view, and ends on the whole sign" {
  set_time_limit(120s)
  tab = open_motel("Hill Fort")
  last_letter = Point { x: 900.0 }
  tab.type("Your own message", "hill")
  tab.set_frame_rate(20)
  tab.click("Show me")
  began = Clock.now()
  wait(1s)
  expect not sees(tab, last_letter)
  while tab.count(css("#spark")) == 1 {
    expect sees(tab, spark_at(tab))
    wait(100ms)
  }

  expect (numbers_in(status(tab))[0] - F64((Clock.now() - began).ms()) / 1000.0).abs() < 0.3
  wait(1s)
  expect sees(tab, Point {}) and sees(tab, last_letter)
}

test "a spark that goes back leaves no streak, and is in view in every frame" {
  tab = start_game("Golden Horse Motel", "ghost")
  play_tape(tab, "r43R58")
  expect not sees(tab, first_brackets_left_end)
  tab.press("down")
  wait_for_tick(tab, 102)
  for _ in 0..30 {
    expect spark_at(tab) == first_brackets_left_end and sees(tab, spark_at(tab))
    trail = numbers_in(tab.attribute(css(".trail[stroke-width='3']"), "d") else "")
    expect trail.size == 36 and trail.chunks(2).all(pair => pair == [-290.0, -110.0])
    wait(10ms)
  }
}

test "the spark runs on the tube as it's drawn" {
  tab = start_game("Ma", "a")
  jump_past(tab, 50.0)
  drawn = numbers_in(tab.attribute(css("#letter-0 .gas"), "d") else "")
  tab.key_down("left")
  for _ in 0..10 {
    wait(100ms)
    spark = spark_at(tab)
    expect drawn.chunks(2).any(pair => spark.distance(Point { x: pair[0], y: pair[1] }) < 5.0)
  }
}

test "the page survives being poked at random" {
  set_time_limit(120s)
  tab = open_motel("Starlite Motel")
  tab.set_frame_rate(10)
  tab.run_random_steps(120)
}

test "the bracket and the star are drawn where the spark finds them" {
  tab = start_game("Ma", "a")
  expect spark_at(tab) == Point { x: -274.0, y: -110.0 }
  expect tab.count(css(".bracket[transform='translate(-190 -102)']")) == 1

  // The letters are 188 and 118 wide and 18 apart, and the star is 190 past them.
  expect tab.attribute(css(".star"), "transform") == "translate(514 -70)"
}

test "the widest name and message fit on every screen of a small phone" {
  set_time_limit(120s)
  tab = open_motel("m".repeat(24))
  tab.resize(320, 640)
  tab.type("Your own message", "m".repeat(23))
  tab.set_frame_rate(10)
  for button in ["Show me", "Change the sign", "Light the spark"] {
    expect not tab.overflows_horizontally(css("html"))
    tab.click(button)
    wait(if button == "Show me" { 35s } else { 1s })
  }

  expect not tab.overflows_horizontally(css("html"))
  tab.visit("/?name={"m".repeat(24)}&lit={"1".repeat(23)}0")
  expect tab.is_visible("Try this sign") and not tab.overflows_horizontally(css("html"))
}

test "the fullest menu and a friend's sign fit on a phone, with the heading clear of the sign" {
  set_time_limit(120s)
  (name, word) = each(
    ("Mam", "a"),
    ("Golden Horse Motel!", "ghost"),
    ("Planets!", "pet"),
    ("Desert Palms Restaurant, Motel & Spa", "desert palms rant mot"),
  )
  chosen = offer_of(name, word)
  game = played(chosen, as_moves(chosen.route))
  key = "{game.offer.course.sign.name}/{word.replace(" ", "")}"
  tab = open_motel(name)
  tab.type("Your own message", word)
  tab.store(:local, "last-sign", "\"{game.postcard().query()}\"")
  tab.store(:local, "best-times", "\{\"seconds\":\{\"{key}\":{game.time().seconds()}}}")
  tab.store(:local, "best-run/{key}", "\"{game.tape.text()}\"")
  tab.resize(360, 640)
  expect tab.count(css(".actions button")) == 4
  expect_to_fit_phone(tab)

  tab.visit("/?{Link.of_win(game).query()}")
  expect tab.count(css(".actions button")) == 4
  expect_to_fit_phone(tab)
  tab.click("Watch the run")
  wait(1s)
  expect_to_fit_phone(tab)
  tab.press("escape")
  tab.click("Race it")
  tab.key_down("left")
  wait(1s)
  expect_to_fit_phone(tab)
}
