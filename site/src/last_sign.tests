import test_tabs { BrowserTab, css, open_tab, wait }
import ./helpers { all_stored, copied_query, jump_past, open_motel, start_game, status, tubes }
import ./samples { mam_picture, mam_query, mam_run }

with test_tabs

const friends_link = "/?name=golden+horse+motel&lit=1000001101000100&says=ghost"

fn win_a_from_mam(tab: BrowserTab) {
  for x in [50.0, 340.0, 900.0] { jump_past(tab, x) }
  expect status(tab).starts_with("You burned it out")
}

// Opens the menu in a browser whose player once won a sign.
fn open_after_winning(query: Str) -> BrowserTab {
  tab = open_motel("Motel")
  tab.store(:local, "last-sign", "\"{query}\"")
  tab.reload()
  wait(1s)
  tab
}

test "a won sign outlasts a fall, the page's own win and a reload" {
  set_time_limit(240s)
  tab = open_motel("Mam")
  expect not tab.is_visible("Your last sign")
  tab.type("Your own message", "a")
  tab.click("Light the spark")
  win_a_from_mam(tab)
  tab.click("Copy link")
  link = tab.copied()
  tab.set_clipboard("")

  tab.press("r")
  jump_past(tab, 50.0)
  tab.press("space")
  wait(3s)
  expect tab.is_visible("The spark fell")

  tab.press("escape")
  tab.type("Motel name", "Motel")
  wait(1s)
  tab.click("mote")
  tab.set_frame_rate(10)
  tab.click("Show me")
  wait(10s)
  expect tab.is_visible("The sign says “mote”")

  tab.reload()
  tab.click("Your last sign")
  expect tubes(tab, "") == "mam" and tubes(tab, ".lit") == "a"
  expect tab.is_visible("The sign says “a”") and tab.count(css(".finished .star.lit")) == 1
  tab.click("Copy link")
  expect tab.copied() == link and link?.cut('?').1?.cut_text("&run=").0 == mam_picture
  tab.click("Back to the menu")
  expect tab.value("Motel name") == "Motel"
}

test "a win replaces the last sign, in every tab" {
  set_time_limit(120s)
  other = open_after_winning("name=ham&lit=011&says=a+m")
  other.click("Your last sign")
  tab = open_tab("/")
  tab.type("Motel name", "Mam")
  tab.type("Your own message", "a")
  tab.click("Light the spark")
  win_a_from_mam(tab)
  expect other.is_visible("The sign says “a m”")
  other.click("Back to the menu")
  other.click("Your last sign")
  expect tubes(other, "") == "mam" and tubes(other, ".lit") == "a"
}

test "neither a wrong word nor a fall that leaves the right one is kept" {
  set_time_limit(120s)
  tab = start_game("Ns", "n")
  jump_past(tab, 0.0)
  jump_past(tab, 500.0)
  expect tab.is_visible("The sign says “s”")
  tab.press("escape")
  tab.type("Motel name", "M n")
  wait(1s)
  tab.click("Light the spark")
  jump_past(tab, 50.0)
  tab.press("space")
  wait(2s)
  expect tab.is_visible("The sign says “n”")
  tab.press("escape")
  expect tab.is_visible("Light the spark") and not tab.is_visible("Your last sign")
}

test "the last sign can be saved, and the menu is then as it was left" {
  tab = open_after_winning(mam_picture)
  tab.type("Your own message", "let?")
  as_left = tab.screen()
  tab.click("Your last sign")
  tab.click("Save picture")
  [file] = tab.downloads() else panic("expected one download")
  tags = file.text().split('<').list().filter(tag => tag.contains("data-letter"))
  expect file.name == "mam.svg" and tags.map(tag => tag.contains(" lit")) == [false, true, false]
  tab.click("Back to the menu")
  tab.focus("Your own message")
  expect tab.screen() == as_left
}

test "looking at a friend's sign changes nothing that's remembered" {
  tab = open_after_winning(mam_picture)
  before = all_stored(tab)
  tab.visit(friends_link)
  wait(1s)
  expect tab.is_visible("The sign says “ghost”") and tubes(tab, ".lit") == "ghost"
  tab.click("Make your own")
  expect tab.value("Motel name") == "Motel" and all_stored(tab) == before
  tab.click("Your last sign")
  expect tubes(tab, "") == "mam" and tubes(tab, ".lit") == "a"

  tab.back()
  expect tubes(tab, ".lit") == "ghost"
  tab.click("Try this sign")
  expect tab.value("Your own message") == "ghost"
  tab.click("Your last sign")
  expect tubes(tab, "") == "mam"
}

test "a damaged sign isn't offered" {
  tab = open_after_winning(mam_picture)
  tab.store(:local, "last-sign", each(`"name=mam&lit=110&says=a"`, `"name=ma`, "7"))
  tab.reload()
  expect tab.is_visible("Light the spark") and not tab.is_visible("Your last sign")
}

test "the widest last sign and its button fit on a small phone" {
  set_time_limit(120s)
  tab = open_after_winning("name={"m".repeat(24)}&lit={"1".repeat(23)}0&says={"m".repeat(23)}")
  tab.resize(320, 640)
  expect not tab.overflows_horizontally(css("html"))
  tab.click("Your last sign")
  expect not tab.overflows_horizontally(css("html"))
}

const copied = "The link is copied. Send it to a friend."

const only_picture =
  "The link is copied, but it's only the picture, as the run wasn't kept. Send it to a friend."

test "the last sign's link has its stored run, unless that's damaged, or from before runs were kept" {
  (run, sent, toast) = each<(Text?, Text, Text)>(
    (some("\"{mam_run(510)}\""), mam_query(510), copied),
    (none, mam_picture, copied),
    (some("\"l1s284r30\""), mam_picture, only_picture),
    (some("\"l1s2"), mam_picture, only_picture),
  )
  tab = open_after_winning(mam_picture)
  tab.store(:local, "last-run", run)
  tab.reload()
  tab.click("Your last sign")
  expect tubes(tab, ".lit") == "a" and copied_query(tab) == sent and tab.is_visible(toast)
}
