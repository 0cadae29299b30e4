// A postcard is a burned sign, in a form that fits in a link.
import url
import ./course { Course }
import ./sign { Sign }
import ./spelling { is_too_long, left_out, letters_of, survivors, tidy, visible }

pub const longest_query = 2000

pub type Postcard {
  pub readonly sign: Sign,
  pub readonly lit: List<Bool>,
  pub readonly message: Text,
}
  claim @lit.size == @sign.letters.size
  // A link can space out what the lit letters spell, but can't make the page say anything else.
  claim @message == @sign.reading(@lit) or letters_of(@message) == @sign.reading(@lit).bytes
  claim letters_of(@message) == survivors(@sign.characters(), @lit)

// The wording is used only if the lit letters spell it.
pub fn Postcard.new(take sign: Sign, take lit: List<Bool>, wording: Str) -> Postcard {
  require lit.size == sign.letters.size

  reading = sign.reading(lit)
  Postcard {
    message: if letters_of(wording) == reading.bytes { wording } else { reading },
    sign,
    lit,
  }
}

pub fn Postcard.query(self) -> Text {
  var query = ""
  url.add_param(edit query, "name", @sign.name)
  url.add_param(edit query, "lit", @lit.map(is_lit => if is_lit { "1" } else { "0" }).join(""))
  url.add_param(edit query, "says", @message)
  query
}

// No link that the page makes has a longer one, and folding it could freeze the page.
fn short_param(query: Str, name: Str) -> Text? {
  value = try url.find_param(query, name)
  if value.size <= longest_query { value } else { none }
}

pub fn Postcard.from_query(query: Str) -> Postcard? {
  name = try short_param(query, "name")
  if is_too_long(name) or not left_out(name).is_empty() { return none }

  sign = Sign(name)
  switches = visible(try short_param(query, "lit"))
  if sign.letters.is_empty() or switches.size != sign.letters.size { return none }
  if not switches.all(switch => switch is '0' | '1') { return none }

  lit = switches.map(switch => switch == '1')
  Postcard(sign, lit, tidy(short_param(query, "says") else ""))
}

// On a postcard, every survivor is drawn as a pink letter.
pub fn Postcard.course(self) -> Course { Course { sign: @sign, pink: @lit, brackets: [] } }
