import ./game { Game }
import ./link { Link }
import ./samples { mam_query, mam_with }

fn rival_from(query: Str, owner: Owner = :friend) -> Rival {
  Rival(owner, Link.from_query(query)?.recording else panic("the link has no run"))
}

test "a rival is where its run was at each time, through its slow motion and its going back too" {
  run = each("r10c20C40r36R30c36C53", "r30R20e9r30C20h1c9I32R76R20f20i26R53")
  rival = rival_from(mam_with(run))
  var game = Game(rival.recording.game.offer)
  expect rival.position(0.0) == game.trail[0]
  for move in rival.recording.game.tape.moves() {
    before = F64(game.time().beats)
    game.advance(move)
    expect rival.position(F64(game.time().beats)).distance(game.trail[0]) < 0.001
    halfway = game.trail[1].toward(game.trail[0], 0.5)
    expect rival.position((before + F64(game.time().beats)) / 2.0).distance(halfway) < 0.001
  }

  expect rival.position(1e6).distance(game.offer.course.star()) < 0.001
}

test "a win is compared with the rival's time" {
  (friend, best) = (rival_from(mam_query(510)), rival_from(mam_query(510), owner: :best))
  expect friend.comparison(Time { beats: 420 }) == "You beat your friend by 1.5 seconds."
  expect friend.comparison(Time { beats: 630 }) == "Your friend was 2.0 seconds quicker."
  expect best.comparison(Time { beats: 420 }) == "You beat your best by 1.5 seconds."
  expect best.comparison(Time { beats: 630 }) == "Your best was 2.0 seconds quicker."
}

test "times are compared as they're shown" {
  // This is 8.533 seconds, and shows as 8.5.
  rival = rival_from(mam_query(512))
  expect rival.comparison(Time { beats: 508 }) == "A dead heat."
  expect rival.comparison(Time { beats: 514 }) == "Your friend was 0.1 seconds quicker."

  // Exactly 8.45 seconds shows as 8.5.
  expect rival.comparison(Time { beats: 507 }) == "A dead heat."
  expect rival.comparison(Time { beats: 506 }) == "You beat your friend by 0.1 seconds."
}
