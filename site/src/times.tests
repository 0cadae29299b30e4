import test_tabs { css }
import ./helpers { open_link, open_motel, start_game, status, wait_for_tick }
import ./samples { mam_query }

test "a time is stored and read back exactly" (beats: u32) {
  expect Time.nearest(Time { beats }.seconds()) == Time { beats }
}

test "a stored number that no run could take isn't a time" {
  expect Time.nearest(each(-1.0, 1e300)) is none
}

// Looks for the tenth that's nearest, and takes the later of two that are as near.
fn nearest_tenth(sixtieths: Int) -> Text {
  near = [sixtieths / 6, sixtieths / 6 + 1]
  tenths = near.min_by(it => ((6 * it - sixtieths).abs(), -it)) else panic("there are two")
  "{tenths / 10}.{tenths % 10}"
}

test "the clock shows the nearest tenth in every tick, at either pace" with test_tabs {
  set_time_limit(120s)
  slow_from = each(1, 2, 60)
  tab = start_game("Mam", "a")
  tab.key_down("left")
  for tick in 1..=100 {
    wait_for_tick(tab, tick)
    expect tab.texts(css("#clock")) == [nearest_tenth(tick + max(0, tick - slow_from))]
    if tick == slow_from { tab.click("Slow motion") }
  }
}

test "a friend's time is the nearest tenth, however much of it was in slow motion" with test_tabs {
  set_time_limit(120s)
  tab = open_link(mam_query(510))
  for sixtieths in [501, 502, 503, 504, 505, 506, 507, 513, 3603, 17997] {
    for slow_ticks in [0, 60] {
      tab.visit("/?{mam_query(sixtieths - slow_ticks, slow_ticks: slow_ticks)}")
      expect tab.is_visible("Your friend took {nearest_tenth(sixtieths)} seconds.")
    }
  }
}

test "a stored best is the nearest tenth, on whichever side its sum was rounded" with test_tabs {
  tab = open_motel("Mam")
  tab.type("Your own message", "a")
  for sixtieths in [225, 226, 227, 228, 229, 230, 231, 507, 597, 3603, 17997, 59997] {
    for error in [-1e-9, 0.0, 1e-9] {
      tab.store(:local, "best-times", `{"seconds":{"mam/a":` + "{F64(sixtieths) / 60.0 + error}}}")
      expect status(tab).ends_with("Your best is {nearest_tenth(sixtieths)} seconds.")
    }
  }
}
