expect tidy("  Bob’s  Café-MOTEL 6! ") == "bob's cafe motel 6"
expect tidy("月 ?") == ""
expect left_out("Oh!! Señor 月") == ["!", "月"]
expect letters_of("el rey") == "elrey".bytes

expect find_places("smile", "seamistlodge") == some([0, 3, 4, 7, 11])
expect find_places("too", "motel") is none
expect find_places("let", "motel") is none
expect find_places("a", "") is none

type Letter = u8 where 'a' <= it <= 'c'

test "whatever survives a burning is found again" (letters: List<(Letter, Bool)>) {
  name: List<u8> = letters.map(pair => pair.0)
  word: List<u8> = letters.filter(pair => pair.1).map(pair => pair.0)
  expect find_places(word, name) is not none
}
