import ./camera
import ./course { Course }
import ./menu
import ./menu_panel { MenuPanel }
import ./scene { Scene }

live course = menu.chosen?.course else Course(menu.sign, [])

view Page() {
  <main class="dark">
    <h1>"Last Letters Burning"</h1>
    <Scene
      course={@course}
      lit={@course.needed.map(_ => true)}
      is_star_lit={false}
      frame={camera.whole_sign(@course)}
    />
    <section class="panel"><MenuPanel/></section>
  </main>
}
