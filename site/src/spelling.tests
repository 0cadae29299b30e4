expect tidy("  Bob’s  Café-MOTEL 6! ") == "bob's cafe motel 6"
expect tidy("Rock ‘n’ Roll—Inn\u{202f}6") == "rock 'n' roll inn 6"
expect tidy("月 ?") == ""
expect left_out("Oh!! Señor 月") == ["!", "月"]
expect letters_of("el rey") == "elrey".bytes

test tidy {
  "ABCDEFGHIJKLMNOPQRSTUVWXYZ"       => "abcdefghijklmnopqrstuvwxyz"
  "0123456789&'’"                    => "0123456789&''"
  "àáâãäå èéêë ìíîï òóôõöø ùúûü çñß" => "aaaaaa eeee iiii oooooo uuuu cnss"
  "ÀÁÂÃÄÅ ÈÉÊË ÌÍÎÏ ÒÓÔÕÖØ ÙÚÛÜ ÇÑ"  => "aaaaaa eeee iiii oooooo uuuu cn"
  "a\tb\u{a0}c-d_e/f - g"            => "a b c d e f g"
}

expect find_places("smile", "seamistlodge") == some([0, 3, 4, 7, 11])
expect find_places("too", "motel") is none
expect find_places("let", "motel") is none
expect find_places("a", "") is none

type Letter = u8 where 'a' <= it <= 'c'

test "whatever survives a burning is found again" (letters: List<(Letter, Bool)>) {
  name: List<u8> = letters.map(pair => pair.0)
  word: List<u8> = letters.filter(pair => pair.1).map(pair => pair.0)
  expect find_places(word, name) is not none
}
