// Reads back a sign that the player won, which is stored as the query of its picture, and its run.
import ./course { Course }
import ./link { Link }
import ./offer { Offer }
import ./postcard { Postcard }

// The course has the colors and the brackets that the sign was won with.
pub type WonSign { pub readonly link: Link, pub readonly course: Course }
  claim @course.sign.characters() == @link.card.sign.characters()
  claim @course.pink.size == @link.card.lit.size

// A link is forgiven a message that its letters don't spell, but here that's a sign of damage.
pub fn WonSign.read(stored: Str, run_text: Text? = none) -> WonSign? {
  card = try Postcard.from_query(stored)
  if card.query() != stored { return none }
  offer = Offer.find(card.sign, card.message) catch _ { return none }
  WonSign { link: Link.read(card, run_text), course: offer.course }
}
