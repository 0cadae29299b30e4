import test_tabs { css, open_tab, wait }
import unicode
import ./helpers { open_motel, status, tubes }

with test_tabs

test "the page opens on a lit sign, with a word ready to play" {
  tab = open_tab("/")
  wait(1s)
  expect tubes(tab, ".lit") == "goldenhorsemotel"
  expect tab.count(css(".word")) == 8
  expect tubes(tab, ".needed") == "ghost"
  expect status(tab)
    == "Burn out 11 blue letters and jump over 5 pink, with 1 bracket to help, to leave “ghost”."
  expect tab.count(css(".bracket")) == 2
}

test "a new name takes the old name's words away at once" {
  tab = open_motel("Plant")
  expect tab.texts(css(".word")) == ["plan", "pat", "pan", "ant"]
  tab.type("Motel name", "Motel")
  expect tab.count(css(".word")) == 0 and tubes(tab, ".needed") == ""
  wait(1s)
  expect tab.texts(css(".word")) == ["mote"] and tubes(tab, ".needed") == "mote"
}

test "typing in the middle of a search leaves none of its words behind" {
  tab = open_motel("")
  tab.type("Motel name", "Plant")
  wait(215ms)
  tab.type("Motel name", "Motel")
  wait(1s)
  expect tab.texts(css(".word")) == ["mote"]
}

test "a message of one's own has to be in order, and shorter" {
  tab = open_motel("Plant")
  tab.type("Your own message", "La T")
  expect tubes(tab, ".needed") == "lat"
  tab.type("Your own message", "tap")
  expect status(tab) == "Those letters aren't all in the name, in that order."
  expect tubes(tab, ".needed") == ""
  tab.type("Your own message", "plant")
  expect status(tab) == "Leave at least one letter to burn."
  tab.click("ant")
  expect tab.value("Your own message") == "" and tubes(tab, ".needed") == "ant"
}

test "an awkward name gets an explanation" {
  tab = open_motel("")
  expect status(tab) == "Type a motel's name to put it up in lights."
  tab.type("Motel name", "Zq!")
  wait(1s)
  expect status(tab).starts_with("No words turned up.")
  expect tab.is_visible("The sign shop has no tube for “!”")
  tab.type("Motel name", "x".repeat(25))
  expect tab.is_visible("Only the first 24 letters fit on the sign.")
  tab.type("Motel name", "x".repeat(24))
  expect tab.count(css(".warning")) == 0
}

test "a name that's too long is told of its missing tubes as well" {
  tab = open_motel("Łódź Grand Central Motor Lodge, And Inn!")
  expect tubes(tab, "") == "lodzgrandcentralmotorlod"
  expect tab.texts(css(".warning"))
    == ["Only the first 24 letters fit on the sign.", "The sign shop has no tube for “,” “!”"]
}

test "a message is told of its missing tubes, whether it's offered or refused" {
  tab = open_motel("Golden Horse Motel")
  tab.type("Your own message", "gołd")
  expect tubes(tab, ".needed") == "gold" and tab.count(css(".warning")) == 0
  tab.type("Your own message", "go£d")
  expect tubes(tab, ".needed") == "god"
  expect tab.texts(css(".words .warning")) == ["The sign shop has no tube for “£”"]
  tab.type("Your own message", "?!")
  expect status(tab) == "A message needs at least one letter."
  expect tab.texts(css(".words .warning")) == ["The sign shop has no tube for “?” “!”"]
  tab.click("ghost")
  expect tab.count(css(".warning")) == 0
}

test "characters that can't be seen go silently" {
  tab = open_motel("Sun\u{ad}set Mo\u{200b}tel")
  expect tubes(tab, "") == "sunsetmotel" and tab.count(css(".warning")) == 0
  tab.type("Your own message", "\u{ad}")
  expect tab.is_enabled("Light the spark")
  tab.type("Your own message", "s\u{200d}un\u{fe0f}")
  expect tubes(tab, ".needed") == "sun" and tab.count(css(".warning")) == 0

  tab.type("Motel name", "Love \u{2764}\u{fe0f} Motel")
  expect tab.name_of(css("#scene")).starts_with("A neon sign for “love motel”")
  expect tab.texts(css(".warning")) == ["The sign shop has no tube for “❤”"]
}

test "a mark that's on no letter is shown on a circle" {
  tab = open_motel("Cafe\u{301} 6\u{308}")
  expect tab.texts(css(".warning")) == ["The sign shop has no tube for “◌\u{308}”"]
}

test "whatever is pasted, all of its warning can be seen" {
  codes = List.filled_by(0x3100, code => code) + [0xfe0f, 0xfeff, 0xe0020]
  pasted = codes.filter_map(code => Char.of(u32(code))).map(character => "{character}").join("")
  tab = open_motel("")
  tab.paste("Motel name", pasted)
  warning = tab.texts(css(".warning")).join(" ")
  shown = warning.chars.list()
  unseen = List.filled_by(shown.size, at => at).filter(at => {
    (unicode.char_width(shown[at]) == 0 and shown[at - 1] != '◌')
      or unicode.is_default_ignorable(shown[at])
      or unicode.category(shown[at]) is :control | :format
  })

  expect warning.contains("no tube for") and unseen.size == 0
}

test "the page has other motels to try" {
  tab = open_tab("/")
  tab.type("Your own message", "go home")
  tab.click("Try another motel")
  expect tab.value("Your own message") == ""
  expect tab.value("Motel name") == "Sea Mist Lodge" and tubes(tab, ".lit") == "seamistlodge"
}

test "a refused message is offered once the name has been mended" {
  tab = open_motel("Golden Horse")
  tab.type("Your own message", "go home")
  expect status(tab) == "Those letters aren't all in the name, in that order."
  tab.type("Motel name", "Golden Horse Motel")
  expect tubes(tab, ".needed") == "gohome"
}

test "typing in one field never changes the other, and the order doesn't matter" {
  (name, message) = (each("", "Plant", "Slate Inn", "Motel"), each("La T", "tap", "plant", "?"))
  name_first = open_motel(name)
  name_first.type("Your own message", message)

  message_first = open_tab("/", browser: "other")
  message_first.click("Sound")
  message_first.type("Your own message", message)
  message_first.type("Motel name", name)
  wait(1s)
  expect message_first.value("Your own message") == message
  expect name_first.value("Motel name") == name
  expect message_first.screen() == name_first.screen()
}

test "a warning about a full stop doesn't read as a broken sentence" {
  tab = open_motel("St. Mary's Inn")
  expect tubes(tab, "") == "stmary'sinn"
  expect tab.texts(css(".warning")) == ["The sign shop has no tube for “.”"]
}

test "each character that a warning names has quotation marks of its own, in either field" {
  typed = `!"#$%()*+,.:;<=>?@[\]^{|}~…“”月❤`
  tab = open_motel("Plant")
  tab.type(each("Motel name", "Your own message"), typed)
  named = tab.texts(css(".warning"))[0].strip_prefix("The sign shop has no tube for ") else ""
  expect named.words().list().map(word => word.chars.list())
    == typed.chars.list().map(character => "“{character}”".chars.list())
}
