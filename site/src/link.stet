// A link has a burned sign, and may have the run that burned it.
import url
import ./game { Game }
import ./offer { Offer }
import ./postcard { Postcard, longest_query }
import ./recording { Recording }
import ./spelling { visible }

// A run is lost if there was one, but it was too long to keep or has been damaged.
pub type Link {
  pub readonly card: Postcard,
  pub readonly recording: Recording? = none,
  pub readonly is_run_lost: Bool = false,
}
  // The run wins this sign's message, and leaves just these letters lit.
  claim if @recording is some(recording) {
    recording.game.offer.course.sign.characters() == @card.sign.characters()
      and recording.game.offer.word == @card.message
      and recording.game.state.lit == @card.lit
      and not @is_run_lost
  }
  claim @recording is none or query_of(@card, @recording).size <= 2000

pub fn Link.picture(take card: Postcard) -> Link { Link { card } }

pub fn Link.of_win(game: Game) -> Link { carrying(game.postcard(), Recording.of(game)) }

// Puts a sign together with the text of its run, if it came with one.
pub fn Link.read(card: Postcard, run_text: Text?) -> Link {
  carrying(card, read_run(run_text else return Link.picture(card), card))
}

pub fn Link.from_query(query: Str) -> Link? {
  Link.read(try Postcard.from_query(query), url.find_param(query, "run"))
}

pub fn Link.query(self) -> Text { query_of(@card, @recording) }

fn query_of(card: Postcard, recording: Recording?) -> Text {
  var query = card.query()
  if recording is some(kept) { url.add_param(edit query, "run", kept.game.tape.text()) }
  query
}

fn carrying(card: Postcard, recording: Recording?) -> Link {
  proved require if recording is some(won) {
    won.game.offer.course.sign.characters() == card.sign.characters()
      and won.game.offer.word == card.message
  }

  is_kept =
    recording?.game.state.lit == card.lit and query_of(card, recording).size <= longest_query
  if is_kept { Link { card, recording } } else { Link { card, is_run_lost: true } }
}

// The course comes from the message, since a stand-in isn't one of its pink letters.
fn read_run(text: Str, card: Postcard) -> Recording? {
  if text.size > longest_query { return none }
  offer = Offer.find(card.sign, card.message) catch _ { return none }
  Recording.read(visible(text).map(character => "{character}").join(""), Frozen.of(offer))
}
