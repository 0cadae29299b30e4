import unicode
import ./samples { characters }
import ./spelling { left_out }

test "a sign has a tube for each letter, and none for a space" {
  sign = Sign(" El  Rey! ")
  expect sign.name == "el rey"
  expect sign.letters.map(letter => letter.starts_word) == [true, false, true, false, false]
  expect sign.reading([true, false, false, true, true]) == "eey"
}

test "a long name is cut after 24 letters, with no space left hanging" {
  expect Sign("abcdefghijkl mnopqrstuvwx yz").name == "abcdefghijkl mnopqrstuvwx"
}

test "anything that's typed makes a sign, which its own name makes again" (typed: Text) {
  name = Sign(typed).name
  expect Sign(name).name == name
}

test "a typed character gets a tube, parts two words, can't be seen or is reported" {
  for code in 0..0x3100 {
    character = Char.of(u32(code)) else panic("these are all characters")
    typed = "1{character}1"
    name = Sign(typed).name
    is_dash = character is '-' | '\u{2010}'..='\u{2015}'
    expect (name == "1 1") == (character.is_space() or is_dash or character is '_' | '/')
    is_unseen =
      unicode.is_default_ignorable(character) or unicode.category(character) is :control | :format
    expect left_out(typed) == if name == "11" and not is_unseen { ["{character}"] } else { [] }
  }
}

test "no tube touches its neighbor" {
  var touching = List<Text>()
  for first in characters.chars {
    for second in characters.chars {
      sign = Sign("{first}{second}")
      (left, right) = (sign.letters[0].tube, sign.letters[1].tube)
      if (left.points + left.trim).any(point => right.is_within(10.0, point)) {
        touching.push(sign.name)
      }
    }
  }

  expect touching == []
}
