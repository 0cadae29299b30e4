import test_tabs { css, open_tab, wait }
import ./helpers { open_motel, spark_at, start_game, status }

with test_tabs

test "slow motion halves the spark's pace, but not the clock's" {
  tab = start_game("Ma", "a")
  tab.click("Slow motion")
  expect tab.is_focused(css("#stage"))
  tab.key_down("right")
  wait(1020ms)

  // At full pace, it takes half a second to run these 79 units.
  expect (spark_at(tab).x - (-274.0 + 79.0)).abs() < 10.0
  expect tab.texts(css("#clock")) == ["1.0"]
}

test "the time that the page says it took is the time that passed" {
  tab = open_motel("Motel")
  tab.click("Slow motion")
  tab.set_frame_rate(20)
  tab.click("Show me")
  began = Clock.now()
  while tab.count(css("#spark")) == 1 { wait(100ms) }
  told = status(tab).words().list().filter_map(word => word.to_float())[0]
  expect (told - F64((Clock.now() - began).ms()) / 1000.0).abs() < 0.3
}

test "the switches are remembered" {
  tab = open_tab("/")
  tab.click("Sound")
  tab.click("Slow motion")
  tab.reload()
  expect tab.attribute("Sound", "aria-pressed") == "false"
  expect tab.attribute("Slow motion", "aria-pressed") == "true"
}

test "sound can be turned on in the middle of a run" {
  tab = open_motel("Motel")
  tab.click("Show me")
  tab.click("Sound")
  tab.set_frame_rate(10)
  wait(10s)
  expect tab.is_visible("The sign says “mote”")
}
