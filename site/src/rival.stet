// A rival is a run that's over. It only says where that run was, so it can't touch the player's.
import ./point { Point }
import ./recording { Recording }
import ./run { Run }
import ./spark { ticks_per_second }
import ./times { Time, tenths_text }

pub table Owner | label: Str {
  friend        | "Friend"
  best          | "Your best"
}

data Stride { from: Point, to: Point }

// The path has a stride for each beat of the clock.
pub type Rival { pub readonly owner: Owner, pub readonly recording: Recording, path: List<Stride> }

pub fn Rival.new(owner: Owner, recording: Recording) -> Rival {
  course = recording.game.offer.course
  var run = Run(course), path = List<Stride>()
  for move in recording.game.tape.moves() {
    before = run.spark.position(course)
    goes_back = run.spark.way_back(move.input) is not none
    run.step(move.input, course)
    to = run.spark.position(course)

    // Like the player's spark, it goes back at once, and is never seen on the way.
    from = if goes_back { to } else { before }
    if move.is_slow {
      halfway = from.toward(to, 0.5)
      path.extend([Stride { from, to: halfway }, Stride { from: halfway, to }])
    } else {
      path.push(Stride { from, to })
    }
  }

  Rival { owner, recording, path }
}

// It waits on the first bracket until the clock starts, and stays on the star once it's there.
pub fn Rival.position(self, seconds: F64) -> Point {
  beats = (seconds * F64(ticks_per_second)).clamp(0.0, F64(@path.size))

  // On the beat itself it's at the end of the last stride, however the clock was rounded.
  passed = (beats - 1e-6).floor().to_int_clamped(0, @path.size - 1)
  @path[passed].from.toward(@path[passed].to, beats - F64(passed))
}

pub fn Rival.comparison(self, players: Time) -> Text {
  claim if players == @recording.game.time() { result == "A dead heat." }

  lead = @recording.game.time().tenths() - players.tenths()
  gap = tenths_text(lead.abs())
  if lead > 0 {
    "You beat your {@owner.name} by {gap} seconds."
  } else if lead < 0 {
    "Your {@owner.name} was {gap} seconds quicker."
  } else {
    "A dead heat."
  }
}
