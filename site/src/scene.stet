// Puts the whole picture together, from the back to the front.
import ./board { Board, Star }
import ./camera { Frame }
import ./course { Course }
import ./neon { Tube }
import ./scenery { Desert }

// The children are drawn in front of the sign.
pub view Scene(course: Course, lit: [Bool], is_star_lit: Bool, frame: Frame, children: view()) {
  <svg
    id="scene"
    class="scene"
    viewBox={frame.view_box()}
    preserveAspectRatio="xMidYMax meet"
    role="img"
    aria-label="A neon sign for “{course.sign.name}”, whose lit letters spell “{course.sign.reading(lit)}”"
  >
    <Desert middle={course.sign.width / 2.0}/>
    <Board course={course}/>
    <Star center={course.star()} is_lit={is_star_lit}/>
    for place, letter in course.sign.letters key place {
      <Tube letter={letter} place={place} is_lit={lit[place]} is_pink={course.pink[place]}/>
    }
    children()
  </svg>
}
