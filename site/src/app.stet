import ./board { Board, Star }
import ./camera
import ./course { Course }
import ./neon { Tube }
import ./scenery { Desert }
import ./sign { Sign }

var name = "Golden Horse Motel"
live course = Course(Sign(@name), [])

view Page() {
  <main class="dark">
    <h1>"Last Letters Burning"</h1>
    <svg
      class="scene"
      viewBox={camera.whole_sign(@course).view_box()}
      preserveAspectRatio="xMidYMax meet"
      role="img"
      aria-label="A neon sign"
    >
      <Desert middle={@course.sign.width / 2.0}/>
      <Board course={@course}/>
      <Star center={@course.star()} is_lit={false}/>
      for place, letter in @course.sign.letters key place {
        <Tube letter={letter} place={place} is_lit={true} is_needed={false}/>
      }
    </svg>
    <section class="panel">
      <label>"Motel name" <input value={edit @name}/></label>
    </section>
  </main>
}
