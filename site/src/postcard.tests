test "a postcard comes back from its link as it was" {
  card = Postcard(Sign("B&B's Inn"), [true, true, false, false, false, true, false, false], "b & i")
  expect card.query() == "name=b%26b%27s+inn&lit=11000100&says=b+%26+i"
  back = Postcard.from_query(card.query()) else panic("the link wasn't read")
  expect (back.sign.name, back.lit, back.message) == (card.sign.name, card.lit, "b & i")
}

test "whatever was typed and burned, the link is read back" (typed: Text, switches: List<Bool>) {
  sign = Sign("b's & 6{typed}")
  lit = List.filled_by(sign.letters.size, place => switches.get(place) else true)
  spaced_out = sign.reading(lit).bytes.map(letter => "{Char(letter)}").join(" ")
  back =
    Postcard.from_query(Postcard(sign, lit, spaced_out).query()) else panic("the link wasn't read")
  expect (back.sign.name, back.lit, back.message) == (sign.name, lit, spaced_out)
}

expect Postcard.from_query("name=motel&lit=10110&says=hello")?.message == "mte"

test "a damaged link is refused" {
  query = each("", "name=inn", "name=inn&lit=10", "name=inn&lit=1x1", "name=%FF&lit=", "lit=1")
  expect Postcard.from_query(query) is none
}

test "a link is refused if the sign would leave out part of its name" {
  expect Postcard.from_query("name=go%C2%A3d&lit=101") is none
  expect Postcard.from_query("name={"x".repeat(25)}&lit={"1".repeat(24)}") is none
  expect Postcard.from_query("name={"x".repeat(24)}&lit={"1".repeat(24)}") is not none
}

test "a link's name and message are folded, and it has a switch for each folded letter" {
  card = Postcard.from_query("name=C%C5%93ur+Cafe%CC%81&lit=110000011&says=c%C3%B4+f%C3%A9")
  expect card?.sign.name == "coeur cafe" and card?.message == "co fe"
}

test "characters that can't be seen don't damage a link" {
  card = Postcard.from_query("name=sun%C2%ADset&lit=111%E2%80%8B001&says=sun+t%EF%B8%8F")
  expect card?.sign.name == "sunset" and card?.message == "sun t"
}

test "a huge name is refused at once, and a huge message is ignored" {
  // Listing this many different characters as left out took 14 seconds.
  strange = List.filled_by(40000, i => "{Char(0x20000 + i)}").join("")
  expect Postcard.from_query("name=a{strange}&lit=1") is none
  expect Postcard.from_query("name=a{"+".repeat(2000)}&lit=1") is none
  expect Postcard.from_query("name=ham&lit=011&says=a{"+".repeat(2000)}m")?.message == "am"
}
