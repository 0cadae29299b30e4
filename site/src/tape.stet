// A tape has the moves of a run, in a form that's short enough for a link.
import ./spark { Input, Steer }
import ./times { Time, beats_per_second, beats_per_tick }

// What was done in one tick, and whether slow motion was on.
pub data Move { input: Input, is_slow: Bool = false }

// A run of over five minutes isn't kept.
pub const most_beats = 5 * 60 * beats_per_second

// A stretch goes on as it began, but doesn't jump or go back again. So a press or a release adds
// one at most.
data Stretch { first: Move, later_ticks: Size = 0 }

fn Move.held(self) -> Move {
  Move { input: Input { steer: @input.steer }, is_slow: @is_slow }
}

fn Stretch.moves(self) -> List<Move> { [@first] + List.filled(@later_ticks, @first.held()) }

fn Stretch.beats(self) -> Int { (1 + @later_ticks) * beats_per_tick(@first.is_slow) }

// The time is how long the moves took, and is the only count of a run's length.
pub type Tape { stretches: List<Stretch>, pub readonly time: Time = Time {} }
  claim @time.beats == @stretches.sum(stretch => stretch.beats())

pub fn Tape.new() -> Tape { Tape { stretches: [] } }

pub fn Tape.add(edit self, move: Move) {
  claim @contents() == old @contents() + [move]
  claim @time.beats == old @time.beats + beats_per_tick(move.is_slow)

  // Only a jump, going back, another arrow or the slow-motion switch adds a stretch, and just one.
  spec is_change = (old @contents()).last()?.held() != move
  claim @stretches.size == old @stretches.size + if is_change { 1 } else { 0 }

  if @stretches.last()?.first.held() == move {
    @stretches[@stretches.size - 1].later_ticks += 1
  } else {
    @stretches.push(Stretch { first: move })
  }

  @time.beats += beats_per_tick(move.is_slow)
}

pub fn Tape.moves(self) -> List<Move> {
  claim result == @contents()

  @stretches.flat_map(stretch => stretch.moves())
}

// This is `moves` in a form that a claim can use, since it can't run out of memory.
pub spec fn Tape.contents(self) -> [Move] {
  @stretches.flat_map(
    stretch => [stretch.first] + range_list(0, stretch.later_ticks).map(_ => stretch.first.held())
  )
}

// Links that were sent and runs that were stored depend on these.
table letter_for(steer: Steer, jumps: Bool, is_slow: Bool, asks_to_go_back: Bool) -> u8 {
  :back    | false | false | false => 'l'
  :still   | false | false | false => 's'
  :forward | false | false | false => 'r'
  :back    | true  | false | false => 'L'
  :still   | true  | false | false => 'S'
  :forward | true  | false | false => 'R'
  :back    | false | true  | false => 'a'
  :still   | false | true  | false => 'b'
  :forward | false | true  | false => 'c'
  :back    | true  | true  | false => 'A'
  :still   | true  | true  | false => 'B'
  :forward | true  | true  | false => 'C'
  :back    | false | false | true  => 'd'
  :still   | false | false | true  => 'e'
  :forward | false | false | true  => 'f'
  :back    | true  | false | true  => 'D'
  :still   | true  | false | true  => 'E'
  :forward | true  | false | true  => 'F'
  :back    | false | true  | true  => 'g'
  :still   | false | true  | true  => 'h'
  :forward | false | true  | true  => 'i'
  :back    | true  | true  | true  => 'G'
  :still   | true  | true  | true  => 'H'
  :forward | true  | true  | true  => 'I'
}

fn Move.letter(self) -> u8 {
  letter_for(@input.steer, @input.jumps, @is_slow, @input.asks_to_go_back)
}

fn Move.from_letter(letter: u8) -> Move? {
  for steer in Steer.all {
    for (jumps, is_slow) in [(false, false), (true, false), (false, true), (true, true)] {
      for asks_to_go_back in [false, true] {
        move = Move { input: Input { steer, jumps, asks_to_go_back }, is_slow }
        if move.letter() == letter { return move }
      }
    }
  }

  none
}

// Each stretch is a letter and its ticks, so "r30R77" runs on for 30, and then jumps and steers on.
pub fn Tape.text(self) -> Text {
  // So five minutes with 400 changes take under 1,400 characters.
  claim 100 * result.size <= 300 * @stretches.size + @time.beats

  var text = ""
  for done, stretch in @stretches {
    invariant 100 * text.size <= 300 * done + @stretches[..done].sum(earlier => earlier.beats())

    text.add("{Char(stretch.first.letter())}{1 + stretch.later_ticks}")
  }

  text
}

const digits = ascii_set("0123456789")

// A few characters could ask for years of ticks, so a tape of over five minutes is refused.
pub fn Tape.read(text: [u8]) -> Tape? {
  var stretches = List<Stretch>(), at = 0
  while at < text.size {
    first = try Move.from_letter(text[at])
    end = text.skip(at + 1, digits)
    ticks = try text[at + 1..end].parse_digits(10)
    if not (1 <= ticks <= most_beats) { return none }
    stretches.push(Stretch { first, later_ticks: ticks - 1 })
    at = end
  }

  beats = stretches.sum(stretch => stretch.beats())
  if beats <= most_beats { Tape { stretches, time: Time { beats } } } else { none }
}
