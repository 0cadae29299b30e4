import test_tabs { BrowserTab, css, open_tab, wait }
import ./helpers {
  copied_query, jump_past, open_link, open_motel, play_tape, start_game, status, tubes,
}
import ./samples { mam_picture, mam_query, mam_route, mam_with, stand_in_query }

with test_tabs

// This burns the "n" that it was meant to keep, so the survivors differ from the target.
fn burn_a_sign() -> BrowserTab {
  tab = start_game("Ns", "n")
  jump_past(tab, 0.0)
  jump_past(tab, 500.0)
  tab
}

test "a friend who opens the link sees the same survivors" {
  tab = burn_a_sign()
  tab.click("Copy link")
  friend = open_tab("/?" + (tab.copied()?.cut('?').1 else ""), browser: "friend")
  expect tubes(friend, "") == "ns" and tubes(friend, ".lit") == "s"
  expect friend.is_visible("The sign says “s”")
}

test "a link keeps the spaces of a message that was won" {
  tab = open_motel("Ham")
  tab.type("Your own message", "a m")
  tab.set_frame_rate(10)
  tab.click("Show me")
  wait(10s)
  tab.click("Copy link")
  expect tab.copied()?.cut('?').1 == "name=ham&lit=011&says=a+m"
}

test "the friend can play the same sign, and go back to the one they were sent" {
  tab = open_tab("/?name=golden+horse+motel&lit=1100001100010010&says=go+home")
  expect tab.is_visible("The sign says “go home”") and tubes(tab, ".lit") == "gohome"
  tab.click("Try this sign")
  expect tubes(tab, ".lit") == "goldenhorsemotel" and tubes(tab, ".needed") == "gohome"
  tab.click("Light the spark")
  expect tab.texts(css(".target")) == ["go home"]
  tab.back()
  expect tubes(tab, ".lit") == "gohome" and tab.count(css("#spark")) == 0
  tab.click("Make your own")
  expect tab.is_visible("Light the spark")
}

test "a damaged link opens a fresh sign, and says so" {
  tab = open_tab(
    each(
      "/?name=motel&lit=10",
      "/?name=mam&lit=01&says=a",
      "/?name=",
      "/?name=%FF&lit=1",
      "/?name=mam&lit=01&says=a&x=`#100%",
    )
  )
  expect tab.is_visible("That link is damaged, so here's a fresh sign.")
    and tab.count(css(".toast")) == 1
  expect tubes(tab, ".lit") == "goldenhorsemotel" and tab.is_visible("Light the spark")
}

test "an address with no name isn't a link, and gets no notice" {
  tab = open_tab("/?x=1&lit=010&says=a")
  expect tab.is_visible("Light the spark") and tab.count(css(".toast")) == 0
}

test "the saved picture has the sign as it was left, and its flicker" {
  tab = burn_a_sign()
  tab.click("Save picture")
  [file] = tab.downloads() else panic("expected one download")
  expect file.name == "ns.svg" and file.text().contains("@keyframes flicker")
  tags = file.text().split('<').list().filter(tag => tag.contains("data-letter"))
  expect tags.map(tag => tag.contains(" lit")) == [false, true]
}

test "the link of a win has its run, and the friend sees the time that the sender saw" {
  set_time_limit(120s)
  (word, sent, time) = each(
    ("a", mam_query(510), "8.5"),
    ("a", mam_query(480, slow_ticks: 120), "10.0"),
    ("m", "{stand_in_query}", "4.3"),
  )
  tab = start_game("Mam", word)
  play_tape(tab, sent.cut_text("&run=").1 else "")
  expect status(tab).starts_with("You burned it out in {time} seconds.")
  expect copied_query(tab) == sent and tab.is_visible("The link is copied. Send it to a friend.")

  friend = open_link(sent)
  expect tubes(friend, "") == "mam" and tubes(friend, ".lit") == word
  expect friend.count(css("#letter-0.lit")) == 0
  expect friend.is_visible("Your friend took {time} seconds.") and not friend.is_visible(notice)
}

const notice = "The run in this link is damaged."

test "a link whose run is damaged shows its picture and a notice, and an old link just its picture" {
  whole = mam_query(510)
  (sent, word, has_notice) = each(
    (whole.replace("lit=010", "lit=110"), "ma", true),
    (whole.replace(mam_route, "r30"), "a", true),
    ("name=mam&lit=010&says=a", "a", false),
  )
  tab = open_link(sent)
  expect tubes(tab, ".lit") == word and tab.is_visible("The sign says “{word}”")
  expect tab.is_visible(notice) == has_notice and not tab.screen().contains("seconds")
  expect tab.texts(css(".panel button")) == ["Try this sign", "Make your own"]
}

test "a lost run's link is its picture, and copying it makes no fuss" {
  tab = burn_a_sign()
  expect copied_query(tab) == "name=ns&lit=01&says=s"
  expect tab.is_visible("The link is copied. Send it to a friend.")
}

const with_run = mam_with(mam_route)

test "a backtick or a backslash at the end of a link costs its run, and not its picture" {
  (link, stray) = (each<Text>(mam_picture, with_run), each("`", "\\"))
  tab = open_link("{link}{stray}")
  expect tubes(tab, ".lit") == "a" and tab.is_visible("The sign says “a”")
  expect tab.is_visible(notice) == (link == with_run) and tab.count(css(".toast")) == 0
}

test "a link can be raced, whatever follows it after a # or in another parameter" {
  tab = open_link("{with_run}{each("#100%", "&x=`")}")
  expect tubes(tab, ".lit") == "a"
    and tab.is_visible("Your friend took 3.8 seconds.")
    and not tab.screen().contains("damaged")
  tab.click("Race it")
  expect tab.count(css("#rival")) == 1 and tab.address() == "/"
}

const punctuation = "!\"#$%&'()*+,-./:;<=>?@[\\]^_`\{|}~"

// The screen's first line is the address.
fn shown_at(tab: BrowserTab, query: Str) -> Text {
  tab.visit("/?{query}")
  tab.screen().cut('\n').1 else panic("the page is blank")
}

test "nothing after a #, or in a parameter that the page doesn't use, changes what a link shows" {
  set_time_limit(240s)
  tab = open_link(with_run)
  plain = shown_at(tab, with_run)
  marks: List<Text> = punctuation.chars.list().map(mark => "{mark}")
  for odd in marks + [" ", "é", "🔥", "%FF", "%00", "%2"] {
    unused = if odd is "&" | "#" { "" } else { "{odd}name=x{odd}" }
    expect shown_at(tab, "x={unused}&{with_run}&y={unused}#{odd}run=x&name=x{odd}") == plain
  }

  expect shown_at(tab, "{mam_picture}#&run={mam_route}") == shown_at(tab, mam_picture)
  tab.visit("/#?{with_run}")
  expect tab.is_visible("Light the spark") and not tab.screen().contains("damaged")
}

test "a backtick or a backslash does what a full stop does, whichever part of a link is last" {
  link = each(with_run, "name=ham&lit=011&says=a+m", "name=mam&lit=010", "lit=010&name=mam")
  tab = open_link(link)
  with_full_stop = shown_at(tab, "{link}.")
  for stray in ["`", "\\"] { expect shown_at(tab, "{link}{stray}") == with_full_stop }
}
