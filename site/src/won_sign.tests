import ./sign { Sign }

const stored = "name=golden+horse+motel&lit=1100001100010010&says=go+home"

test "a sign that a stand-in won keeps its survivor, and its colors" {
  won = WonSign.read(Postcard(Sign("ee"), [false, true], "e").query()) else panic("it wasn't read")
  expect won.link.card.lit == [false, true] and won.course.pink == [true, false]
}

test "a stored sign is refused if it's cut short anywhere, or any letter is switched" {
  expect WonSign.read(stored)?.link.card.message == "go home"
  for at in 0..stored.size {
    expect WonSign.read(stored[..at]) is none
    if stored[at] is '0' | '1' {
      switched = if stored[at] == '0' { "1" } else { "0" }
      expect WonSign.read("{stored[..at]}{switched}{stored[at + 1..]}") is none
    }
  }
}

test "a sign that no win could leave is refused" {
  expect WonSign.read(each("name=inn&lit=000&says=", "name=inn&lit=111&says=inn")) is none
}
