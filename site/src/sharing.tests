import test_tabs { BrowserTab, css, open_tab, wait }
import ./helpers { jump_past, open_motel, start_game, status, tubes }

with test_tabs

// This burns the "n" that it was meant to keep, so the survivors differ from the target.
fn burn_a_sign() -> BrowserTab {
  tab = start_game("Ns", "n")
  jump_past(tab, 0.0)
  jump_past(tab, 500.0)
  tab
}

test "a friend who opens the link sees the same survivors" {
  tab = burn_a_sign()
  tab.click("Copy link")
  friend = open_tab("/?" + (tab.copied()?.cut('?').1 else ""), browser: "friend")
  expect tubes(friend, "") == "ns" and tubes(friend, ".lit") == "s"
  expect friend.is_visible("The sign says “s”")
}

test "a link keeps the spaces of a message that was won" {
  tab = open_motel("Ham")
  tab.type("Your own message", "a m")
  tab.set_frame_rate(10)
  tab.click("Show me")
  wait(10s)
  tab.click("Copy link")
  expect tab.copied()?.cut('?').1 == "name=ham&lit=011&says=a+m"
}

test "the friend can play the same sign, and go back to the one they were sent" {
  tab = open_tab("/?name=golden+horse+motel&lit=1100001100010010&says=go+home")
  expect tab.is_visible("The sign says “go home”") and tubes(tab, ".lit") == "gohome"
  tab.click("Try this sign")
  expect tubes(tab, ".lit") == "goldenhorsemotel" and tubes(tab, ".needed") == "gohome"
  tab.click("Light the spark")
  expect tab.texts(css(".target")) == ["go home"]
  tab.back()
  expect tubes(tab, ".lit") == "gohome" and tab.count(css("#spark")) == 0
  tab.click("Make your own")
  expect tab.is_visible("Light the spark")
}

test "a damaged link opens a fresh sign, and says so" {
  tab = open_tab("/?name=motel&lit=10")
  expect tab.is_visible("That link is damaged, so here's a fresh sign.")
  expect tubes(tab, ".lit") == "goldenhorsemotel"
}

test "the saved picture has the sign as it was left, and its flicker" {
  tab = burn_a_sign()
  tab.click("Save picture")
  [file] = tab.downloads() else panic("expected one download")
  expect file.name == "ns.svg" and file.text().contains("@keyframes flicker")
  tags = file.text().split('<').list().filter(tag => tag.contains("data-letter"))
  expect tags.map(tag => tag.contains(" lit")) == [false, true]
}
