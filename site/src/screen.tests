import test_tabs { BrowserTab, css }
import ./helpers { open_link, play_tape, tubes }
import ./samples { mam_picture, mam_route }

with test_tabs

// Lists the styles that the page has, and then the letters that are lit.
fn look(tab: BrowserTab) -> List<Text> {
  styles: List<Text> = [".running", ".finished", ".received", ".star.lit"]
  styles.filter(style => tab.count(css(style)) == 1) + [tubes(tab, ".lit")]
}

test "each screen has its own styles, star and lit letters" {
  set_time_limit(120s)
  tab = open_link(mam_picture)
  expect look(tab) == [".finished", ".received", ".star.lit", "a"]
  tab.click("Try this sign")
  expect look(tab) == ["mam"]
  tab.click("Light the spark")
  expect look(tab) == [".running", "mam"]
  play_tape(tab, "r60R12s180")
  expect look(tab) == [".finished", "mam"]
  tab.press("r")
  play_tape(tab, mam_route)
  expect look(tab) == [".finished", ".star.lit", "a"]
  tab.press("escape")
  tab.click("Your last sign")
  expect look(tab) == [".finished", ".star.lit", "a"]
}
