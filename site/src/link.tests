import ./samples {
  as_moves, mam_picture, mam_route, mam_route_from_left_end, mam_run, mam_with, moves_in, offer_of,
  played, stand_in_query,
}

fn opened(query: Str) -> Link { Link.from_query(query) else panic("the link wasn't read") }

// If this fails, a change to the rules or to the brackets has broken links that were sent.
test "a link's run gives its time, and is written back as it was" {
  query = "name=mam&lit=010&says=a&run=l1s284r30R76R66R53"
  expect opened(query).recording?.game.time().text() == "8.5"
  expect opened(query).query() == query
  expect Link.of_win(played(offer_of("Mam", "a"), moves_in(mam_run(510)))).query() == query
}

test "an old link has no run, and hasn't lost one" {
  query = "name=mam&lit=010&says=a"
  link = opened(query)
  expect link.recording is none and not link.is_run_lost and link.query() == query
}

test "a run that can't be read or doesn't win is lost, and the picture stays" {
  link = opened(
    mam_with(each<Text>("", "%FF", "l1s284r30", "l18000", "r99999999999", "l1".repeat(9000)))
  )
  expect link.recording is none and link.is_run_lost and link.query() == mam_picture
}

test "a run belongs only to the letters that it left lit, even if others spell the same" {
  lit = each("000", "001", "010", "011", "100", "101", "110", "111")
  link = opened(stand_in_query.replace("lit=001", "lit={lit}"))
  expect (link.recording is not none) == (lit == "001") and link.is_run_lost == (lit != "001")
}

test "characters that can't be seen don't damage a run" {
  expect opened(mam_with("l1s2%C2%AD84{mam_route}%E2%80%8B")).recording is not none
}

test "a query can have 2,000 characters, and no more" {
  (pause, is_kept) = each(("s1", true), ("s10", false))
  run = "l1{"s1b1".repeat(489)}{pause}{mam_route}"
  game = played(offer_of("Mam", "a"), moves_in(run))
  expect game.outcome() == :won and mam_with(run).size == 1998 + pause.size
  for link in [Link.of_win(game), opened(mam_with(run))] {
    expect link.is_run_lost == not is_kept
    expect link.query() == if is_kept { mam_with(run) } else { mam_picture }
  }
}

test "five minutes with 400 presses and releases fit beside the longest name and message" {
  (name, word) = ("& ".repeat(24), "& ".repeat(22) + "&")
  offer = offer_of(name, word)
  game = played(offer, moves_in("S100".repeat(100) + "b10s10".repeat(150)) + as_moves(offer.route))
  expect game.outcome() == :won and game.postcard().query().size == 226
  expect opened(Link.of_win(game).query()).recording?.game == game
}

test "five minutes fit when nearly all of the 400 presses are of ↓" {
  run = "l1{"e100".repeat(150)}{"e10".repeat(244)}e333{mam_route_from_left_end}"
  game = played(offer_of("Mam", "a"), moves_in(run))
  expect game.time().beats == 18000 and Link.of_win(game).query() == mam_with(run)
  expect opened(mam_with(run)).recording?.game == game
}
