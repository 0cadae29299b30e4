// Reads back a sign that the player won, which is stored as the query of its link.
import ./course { Course }
import ./offer { Offer }
import ./postcard { Postcard }

// The course has the colors and the brackets that the sign was won with.
pub type WonSign { pub readonly card: Postcard, pub readonly course: Course }
  claim @course.sign.characters() == @card.sign.characters()
  claim @course.needed.size == @card.lit.size

// A link is forgiven a message that its letters don't spell, but here that's a sign of damage.
pub fn WonSign.read(stored: Str) -> WonSign? {
  card = try Postcard.from_query(stored)
  if card.query() != stored { return none }
  offer = Offer.find(card.sign, card.message) catch _ { return none }
  WonSign { card, course: offer.course }
}
