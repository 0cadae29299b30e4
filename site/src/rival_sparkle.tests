import test_tabs { css, role, wait }
import ./helpers { play_tape, start_race }
import ./samples { mam_query }

with test_tabs

test "a marker at the edge points to the rival, just while it's out of view" {
  set_time_limit(240s)
  tab = start_race(mam_query(510))
  wait(1s)
  expect tab.count(css(".rival-marker")) == 0

  // The player gets to the last letter while the rival is still on the first bracket.
  play_tape(tab, "r30R76R66s30")
  expect tab.bounding_box(css("#rival path")).x < 0.0
  expect tab.bounding_box(role(:img, "Friend is off to the left")).x < 10.0

  tab.press("r")
  play_tape(tab, "l1s520")
  marker = tab.bounding_box(role(:img, "Friend is off to the right"))
  expect tab.bounding_box(css("#rival path")).x > 360.0 and 350.0 < marker.x + marker.width <= 360.0

  // A wide window sees the star, though it's outside the camera's frame.
  tab.resize(1280, 640)
  wait(200ms)
  expect tab.bounding_box(css("#rival path")).x < 1280.0 and tab.count(css(".rival-marker")) == 0
}
