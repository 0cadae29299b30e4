fn tape_of(moves: [Move]) -> Tape {
  var tape = Tape()
  for move in moves { tape.add(move) }
  tape
}

test "a tape's text has a letter and a count for each stretch" {
  run_on = Move { input: Input { steer: :forward } }
  jump = Move { input: Input { steer: :forward, jumps: true } }
  slow_stop = Move { input: Input {}, is_slow: true }
  tape = tape_of(List.filled(30, run_on) + [jump, jump, run_on] + List.filled(4, slow_stop))
  expect tape.text() == "r30R1R2b4" and tape.time.beats == 41
}

test "going back takes one stretch, in which the arrow stays held" {
  run_on = Move { input: Input { steer: :forward } }
  go_back = Move { input: Input { steer: :forward, asks_to_go_back: true } }
  expect tape_of([run_on, go_back, go_back] + List.filled(20, run_on)).text() == "r1f1f21"
}

test "the letters of tapes from before going back mean what they did" {
  (letters, jumps, is_slow) =
    each(("lsr", false, false), ("LSR", true, false), ("abc", false, true), ("ABC", true, true))
  for i, steer in [Steer.back, Steer.still, Steer.forward] {
    expect Tape.read("{Char(letters[i])}2")?.moves()
      == [Move { input: Input { steer, jumps }, is_slow }, Move { input: Input { steer }, is_slow }]
  }
}

test "any moves come back from a tape's text" (holds: List<(Move, u8)>) {
  moves = holds.flat_map(((move, ticks)) => List.filled(ticks % 16, move))
  expect Tape.read(tape_of(moves).text())?.moves() == moves
}

test "text that isn't a tape is refused" {
  text = each("r", "30", "r0", "r-1", "r+1", "x3", "r3 ", "r3é1", "rr3", "r{"9".repeat(30)}")
  expect Tape.read(text) is none
}

test "a tape is read if it's five minutes long, and not a tick longer" {
  (longest, too_long) = each(("r18000", "r18001"), ("c9000", "c9000r1"), ("l1s17999", "l2s17999"))
  expect Tape.read(longest)?.time.beats == 18000 and Tape.read(too_long) is none
}

test "five minutes with 400 changes take 1,358 characters at worst" {
  // As many of the 401 counts as can have three digits, and the rest have two.
  moves = List.filled_by(401, i => i).flat_map(i => {
    ticks = if i < 155 { 100 } else { 10 }
    [Move { input: Input { jumps: true } }] + List.filled(ticks - 1, Move { input: Input {} })
  })

  expect moves.size == 17960 and tape_of(moves).text().size == 1358
}
