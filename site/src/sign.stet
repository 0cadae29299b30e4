// Lays a name out as a row of neon tubes.
import ./alphabet
import ./curves { flatten }
import ./point { Point }
import ./rail { Rail }
import ./spelling { is_too_long, letters_of, max_letters, survivors, tidy }

const slant = 0.2
const letter_gap = 18.0
const word_gap = 84.0

// `middle` is the x of the letter's body, since a tail such as j's hangs under its neighbor.
pub data Letter { character: u8, starts_word: Bool, middle: F64, tube: Frozen<Rail> }

pub type Sign {
  pub readonly name: Text,
  pub readonly letters: List<Letter>,
  pub readonly width: F64,
}
  // Each letter takes one byte of a text, and isn't a space.
  claim every letter in @letters { ' ' < letter.character < 128 }
  // The name that goes in links and best times has the same letters as the tubes.
  claim letters_of(@name) == @letters.map(letter => letter.character)

// Makes a sign of as much of the typed name as fits.
pub fn Sign.new(typed: Str) -> Sign {
  spec wanted = letters_of(tidy(typed))
  claim result.characters() == wanted[..min(wanted.size, 24)]
  claim is_too_long(typed) == (result.characters() != wanted)

  var sign = Sign { name: "", letters: [], width: 0.0 }
  name = tidy(typed)
  for at, character in name.bytes {
    invariant sign.letters.size <= 24
    invariant sign.characters() == name.bytes[..at].filter(byte => byte != ' ')

    if character == ' ' { continue }
    if sign.letters.size == max_letters { break }
    sign.add(character, at == 0 or name[at - 1] == ' ')
  }

  sign
}

fn Sign.add(edit self, character: u8, starts_word: Bool) {
  claim @characters() == old @characters() + [character]

  pattern = alphabet.pattern(character) else panic("a tidy name has a pattern for each character")
  if not @letters.is_empty() {
    @width += if starts_word { word_gap } else { letter_gap }
    if starts_word { @name.add(" ") }
  }

  tube = Rail(mounted(pattern.tube, @width), trim: mounted(pattern.trim, @width))
  middle = @width + pattern.width / 2.0 + 70.0 * slant
  @letters.push(Letter { character, starts_word, middle, tube: Frozen.of(tube) })
  @name.push_char(Char(character))
  @width += pattern.width
}

// Leans a pattern to the right, and moves it to its place on the sign.
fn mounted(path: Str, left: F64) -> List<Point> {
  flatten(path).map(point => Point { x: left + point.x + point.y * slant, y: -point.y })
}

pub fn Sign.characters(self) -> List<u8> { @letters.map(letter => letter.character) }

// Returns what the sign says when only some of its letters are lit.
pub fn Sign.reading(self, lit: [Bool]) -> Text {
  claim result.bytes == survivors(@characters(), lit)
  claim letters_of(result) == result.bytes

  var text = ""
  for i, letter in @letters {
    if lit[i] { text.push_char(Char(letter.character)) }
  }

  text
}
