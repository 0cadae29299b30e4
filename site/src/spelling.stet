// What a sign can say, and where a word hides in a name.
import unicode

// A longer sign would be too small to read when all of it is in view.
pub const max_letters = 24

// Returns what the sign shop bends for a typed character, which is nothing if it has no such tube.
fn bent(typed: Char) -> Text {
  match typed {
    '0'..='9' | '&' => "{typed}"
    '\'' | '‘' | '’' => "'"
    '-' | '\u{2010}'..='\u{2015}' | '_' | '/' => " "  // The range has the typeset dashes.
    'ß' => "ss"
    else => if typed.is_space() { " " } else { plain_letter(typed) }
  }
}

fn plain_letter(typed: Char) -> Text {
  // NFD puts a letter first, and its accents after it.
  bare = unicode.lower_char(unicode.nfd("{typed}").chars.list()[0])
  match bare {
    'a'..='z' => "{bare}"
    'ł' => "l"
    'đ' => "d"
    'ı' => "i"
    'ø' => "o"
    'æ' => "ae"
    'œ' => "oe"
    else => ""
  }
}

fn is_mark(typed: Char) -> Bool { unicode.mark_category(typed) is not none }

fn takes_accents(typed: Char) -> Bool { unicode.is_letter(typed) and not bent(typed).is_empty() }

// Returns typed text as a sign would have it: in lower case, with single spaces between its words.
pub fn tidy(typed: Str) -> Text {
  tested claim letters_of(result)
    == typed.chars.list().flat_map(character => letters_of(bent(character)))

  var text = ""
  for character in typed.chars { text.add(bent(character)) }
  text.words().list().join(" ")
}

// A tab or a line break parts two words, so it counts as seen.
fn can_be_seen(typed: Char) -> Bool {
  typed.is_space()
    or not (unicode.is_default_ignorable(typed) or unicode.category(typed) is :control | :format)
}

pub fn visible(typed: Str) -> List<Char> { typed.chars.list().filter(can_be_seen) }

// A character is lost if it has no tube, unless it's an accent on a letter that has one.
spec fn is_lost(typed: [Char], at: Int) -> Bool {
  is_accent = is_mark(typed[at]) and ends_in_letter(typed[..at])
  bent(typed[at]).is_empty() and not is_accent
}

// This looks past the letter's marks.
spec fn ends_in_letter(typed: [Char]) -> Bool {
  last = typed.last() else return false
  if is_mark(last) { ends_in_letter(typed[..typed.size - 1]) } else { takes_accents(last) }
}

// Lists the typed characters that `tidy` loses, once each. Those that can't be seen go silently.
pub fn left_out(typed: Str) -> List<Text> {
  spec seen = visible(typed)
  claim every at, character in seen {
    if is_lost(seen, at) { result.has("{character}") }
  }

  claim result.is_empty() or any at in 0..seen.size { is_lost(seen, at) }

  var missing = List<Text>(), is_in_letter = false
  for at, character in visible(typed) {
    invariant is_in_letter == ends_in_letter(seen[..at])

    if not is_mark(character) { is_in_letter = takes_accents(character) }
    if is_in_letter or not bent(character).is_empty() { continue }
    if not missing.has("{character}") { missing.push("{character}") }
  }

  missing
}

pub fn is_too_long(typed: Str) -> Bool { letters_of(tidy(typed)).size > max_letters }

pub fn letters_of(text: Str) -> List<u8> { text.bytes.filter(byte => byte != ' ') }

// Says whether the places pick the word out of the name, from left to right.
pub fn picks_out(places: [Int], word: [u8], name: [u8]) -> Bool {
  places.size == word.size
    and every i in 0..places.size { 0 <= places[i] < name.size and name[places[i]] == word[i] }
    and every i in 1..places.size { places[i - 1] < places[i] }
}

// Finds the earliest places in the name that have the word's letters in order.
pub fn find_places(word: [u8], name: [u8]) -> List<Int>? {
  claim if result is some(found) { picks_out(found, word, name) }

  // A word is never missed, however it's scattered.
  claim if result is none {
    every way: List<Int> { not picks_out(way, word, name) }
  }

  var places = List<Int>()
  for place, letter in name {
    invariant places.size <= word.size and picks_out(places, word[..places.size], name[..place])

    // No other way to pick the word out is ever ahead of this one.
    invariant every way: List<Int> {
      if picks_out(way, word, name) and places.size < word.size { place <= way[places.size] }
    }

    if word.get(places.size) == letter { places.push(place) }
  }

  if places.size == word.size { places } else { none }
}

// The name's lit letters, each once, from left to right.
pub spec fn survivors(name: [u8], lit: [Bool]) -> [u8] {
  last = name.last() else return []
  earlier = survivors(name[..name.size - 1], lit)
  if lit.get(name.size - 1) == true { earlier + [last] } else { earlier }
}

// If just the places that pick a word out are lit, the survivors spell it.
pub proof fn picked_letters_survive(places: [Int], word: [u8], name: [u8], lit: [Bool]) {
  require picks_out(places, word, name)
  require every place in 0..name.size { lit.get(place) == places.has(place) }
  claim survivors(name, lit) == word
  decreases name.size

  if name.is_empty() { return }
  earlier = if places.has(name.size - 1) { places.size - 1 } else { places.size }
  picked_letters_survive(places[..earlier], word[..earlier], name[..name.size - 1], lit)
}
