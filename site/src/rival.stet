// A rival is a run that's over. It only says where that run was, so it can't touch the player's.
import ./point { Point }
import ./recording { Recording }
import ./run { RunState }
import ./stride { Stride, take_stride }
import ./times { Time, beats_per_tick, tenths_text }

pub table Owner | label: Str {
  friend        | "Friend"
  best          | "Your best"
}

// A stride, with the beats of the clock at which it begins and ends.
data Leg { stride: Stride, begins: Int, ends: Int }

pub type Rival { pub readonly owner: Owner, pub readonly recording: Recording, path: List<Leg> }

pub fn Rival.new(owner: Owner, recording: Recording) -> Rival {
  course = recording.game.offer.course
  var state = RunState(course), path = List<Leg>()
  var position = state.spark.position(course), begins = 0
  for move in recording.game.tape.moves() {
    stride = take_stride(edit state, position, move.input, course)
    ends = begins + beats_per_tick(move.is_slow)
    path.push(Leg { stride, begins, ends })
    position = stride.to
    begins = ends
  }

  Rival { owner, recording, path }
}

// It waits on the first bracket until the clock starts, and stays on the star once it's there.
pub fn Rival.position(self, beats: F64) -> Point {
  now = beats.clamp(0.0, F64(@recording.game.time().beats))

  // Where two legs meet it's at the end of the first, since the second may begin further back.
  leg = @path[@path.partition_point(earlier => F64(earlier.ends) < now)]
  leg.stride.from.toward(leg.stride.to, (now - F64(leg.begins)) / F64(leg.ends - leg.begins))
}

pub fn Rival.comparison(self, players: Time) -> Text {
  claim if players == @recording.game.time() { result == "A dead heat." }

  lead = @recording.game.time().tenths() - players.tenths()
  gap = tenths_text(lead.abs())
  if lead > 0 {
    "You beat your {@owner.name} by {gap} seconds."
  } else if lead < 0 {
    "Your {@owner.name} was {gap} seconds quicker."
  } else {
    "A dead heat."
  }
}
