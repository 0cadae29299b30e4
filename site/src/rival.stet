// A rival is a run that's over. It only says where that run was, so it can't touch the player's.
import ./game { Game }
import ./point { Point }
import ./recording { Recording }
import ./times { Time, tenths_text }

pub table Owner | label: Str {
  friend        | "Friend"
  best          | "Your best"
}

// This is the spark's movement in one tick, and the beats of the clock at which it begins and ends.
data Stride { from: Point, to: Point, begins: F64, ends: F64 }

pub type Rival { pub readonly owner: Owner, pub readonly recording: Recording, path: List<Stride> }

// The run is played again as a game, so the rival moves just as that game's spark was drawn.
pub fn Rival.new(owner: Owner, recording: Recording) -> Rival {
  var game = Game(recording.game.offer), path = List<Stride>()
  for move in recording.game.tape.moves() {
    begins = F64(game.time().beats)
    game.advance(move)
    path.push(Stride {
      from: game.trail[1],
      to: game.trail[0],
      begins,
      ends: F64(game.time().beats),
    })
  }

  Rival { owner, recording, path }
}

// It waits on the first bracket until the clock starts, and stays on the star once it's there.
pub fn Rival.position(self, beats: F64) -> Point {
  now = beats.clamp(0.0, F64(@recording.game.time().beats))

  // Where two strides meet it's at the end of the first, since the second may begin further back.
  stride = @path[@path.partition_point(earlier => earlier.ends < now)]
  stride.from.toward(stride.to, (now - stride.begins) / (stride.ends - stride.begins))
}

pub fn Rival.comparison(self, players: Time) -> Text {
  claim if players == @recording.game.time() { result == "A dead heat." }

  lead = @recording.game.time().tenths() - players.tenths()
  gap = tenths_text(lead.abs())
  if lead > 0 {
    "You beat your {@owner.name} by {gap} seconds."
  } else if lead < 0 {
    "Your {@owner.name} was {gap} seconds quicker."
  } else {
    "A dead heat."
  }
}
