test "a name's hidden words come longest and most scattered first" {
  expect hidden_words("motel") == ["mote"]  // It has the letters of "toe" too, but out of order.
  expect hidden_words("plant") == ["plan", "pat", "pan", "ant"]
}

test "a word can run across a space, but isn't one of the name's own" {
  expect hidden_words("sun set").has("sunset") == false
  expect hidden_words("sun set inn").has("sunset")
  expect hidden_words("sun set inn").has("inn") == false
}

expect hidden_words("").is_empty()
expect hidden_words("66").is_empty()

test "every listed word can be bent, and is listed once" {
  words = word_list.words().list()
  expect words.all(word => word.bytes.all(letter => letter is 'a'..='z'))
  expect Set.of(words).size == words.size
}
