// A rival is a run that's over. It only says where that run was, so it can't touch the player's.
import ./point { Point }
import ./recording { Recording }
import ./run { Run }
import ./spark { ticks_per_second }
import ./times { tenths_shown }

pub table Owner | label: Str {
  friend        | "Friend"
  best          | "Your best"
}

// The path has the start, and then a point for each beat of the clock.
pub type Rival { pub readonly owner: Owner, pub readonly recording: Recording, path: List<Point> }

pub fn Rival.new(owner: Owner, recording: Recording) -> Rival {
  course = recording.game.offer.course
  var run = Run(course)
  var path: List<Point> = [run.spark.position(course)]
  for move in recording.game.tape.moves() {
    before = run.spark.position(course)
    run.step(move.input, course)
    now = run.spark.position(course)
    if move.is_slow { path.push(before.toward(now, 0.5)) }
    path.push(now)
  }

  Rival { owner, recording, path }
}

// It waits on the first bracket until the clock starts, and stays on the star once it's there.
pub fn Rival.position(self, seconds: F64) -> Point {
  beats = (seconds * F64(ticks_per_second)).clamp(0.0, F64(@path.size - 1))
  passed = beats.floor().to_int_clamped(0, @path.size - 2)
  @path[passed].toward(@path[passed + 1], beats - F64(passed))
}

pub fn Rival.comparison(self, players_seconds: F64) -> Text {
  lead = tenths_shown(@recording.game.seconds) - tenths_shown(players_seconds)
  gap = "{lead.abs() / 10}.{lead.abs() % 10}"
  if lead > 0 {
    "You beat your {@owner.name} by {gap} seconds."
  } else if lead < 0 {
    "Your {@owner.name} was {gap} seconds quicker."
  } else {
    "A dead heat."
  }
}
