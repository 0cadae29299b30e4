// Looks for the English words that hide in a name.
import ./spelling { find_places, letters_of }

const word_list: Str = embed "words.txt"

// Lists the words whose letters are in order in a tidy name, the most surprising first. A word that
// the name already has in plain sight is left out.
pub fn hidden_words(name: Str) -> List<Text> {
  letters = letters_of(name)
  in_plain_sight = name.words().list()
  var ranked = List<(Int, Int, Text)>()
  for word in word_list.words() {
    if word.size >= letters.size or in_plain_sight.has(word) { continue }
    places = find_places(word, letters) else continue
    ranked.push((-surprise(places), -word.size, word))
  }

  ranked.sorted().map(((_, _, word)) => word)
}

// A word is more surprising the longer it is, and the more pieces it comes in.
fn surprise(places: [Int]) -> Int {
  var breaks = 0
  for i in 1..places.size {
    if places[i] > places[i - 1] + 1 { breaks += 1 }
  }

  2 * places.size + breaks
}
