// A course is a sign, the colors of its letters, and the footholds around them.
import ./point { Point }
import ./rail { Rail }
import ./sign { Sign }

pub const star_radius = 80.0

// The spark can't go further left than this, or further right than the star.
pub const left_edge = -290.0

// Each case has a position in the sign's letters, or in the course's brackets.
pub type Foothold = letter(Int) | bracket(Int)

// A pink letter has to survive, and the rest are blue and have to be burned. The spark starts on
// the first bracket.
pub data Course { sign: Sign, pink: List<Bool>, brackets: List<Rail> }

pub fn Course.new(take sign: Sign, pink_places: [Int]) -> Course {
  pink = List.filled_by(sign.letters.size, place => pink_places.has(place))
  Course { sign, pink, brackets: [bracket(Point { x: left_edge + 100.0, y: -110.0 }, 200.0)] }
}

pub fn bracket(center: Point, length: F64) -> Rail {
  half = Point { x: length / 2.0 }
  Rail([center - half, center + half])
}

// The run ends at a star, to the right of the last letter.
pub fn Course.star(self) -> Point { Point { x: @sign.width + 190.0, y: -70.0 } }

pub fn Course.rail(self, foothold: Foothold) -> read Rail {
  match foothold {
    :letter(place) => @sign.letters[place].tube.value
    :bracket(place) => @brackets[place]
  }
}

// Returns the x by which footholds are put in order, and jumps are aimed.
pub fn Course.middle(self, foothold: Foothold) -> F64 {
  match foothold {
    :letter(place) => @sign.letters[place].middle
    :bracket(place) => @brackets[place].bounds.center().x
  }
}

// The spark arcs by itself to the next letter of the same word, if that's lit and blue.
pub fn Course.can_arc(self, from: Int, neighbor: Int, lit: [Bool]) -> Bool {
  lit.get(neighbor) == true
    and not @pink[neighbor]
    and not @sign.letters[max(from, neighbor)].starts_word
}
