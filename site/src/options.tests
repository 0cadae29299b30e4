import test_tabs { css, open_tab, wait }
import ./helpers { spark_at, start_game }

with test_tabs

test "slow motion halves the spark's pace, but not the clock's" {
  tab = start_game("Ma", "a")
  tab.click("Slow motion")
  expect tab.is_focused(css("#stage"))
  tab.key_down("right")
  wait(1020ms)

  // At full pace, it takes half a second to run these 79 units.
  expect (spark_at(tab).x - (-274.0 + 79.0)).abs() < 10.0
  expect tab.texts(css("#clock")) == ["1.0"]
}

test "the switches are remembered" {
  tab = open_tab("/")
  tab.click("Sound")
  tab.click("Slow motion")
  tab.reload()
  expect tab.attribute("Sound", "aria-pressed") == "false"
  expect tab.attribute("Slow motion", "aria-pressed") == "true"
}
