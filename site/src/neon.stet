// Draws the letters, from the very points that the spark runs along. Their colors are in scene.css.
import ./point { Point }
import ./sign { Letter }

// A glow is a stack of faint strokes, since a blur filter is too slow under a moving camera.
const halo_widths = [70, 56, 44, 34, 26, 20, 16, 13]

const ember_count = 10

pub fn path_through(points: [Point]) -> Text {
  if points.is_empty() { return "" }
  "M" + points.map(point => "{point.x.to_fixed(1)} {point.y.to_fixed(1)}").join("L")
}

pub view Glow(path: Str) {
  for width in halo_widths {
    <path class="halo" d={path} stroke-width={width} stroke-opacity={1.9 / F64(width)}/>
  }
  <path class="gas" d={path}/>
  <path class="core" d={path}/>
}

// `place` sets the letter's flicker apart from its neighbors'. A pink letter has the class
// "needed", as it does in saved pictures.
pub view Tube(letter: Letter, place: Int, is_lit: Bool, is_pink: Bool) {
  live path = path_through(letter.tube.points) + path_through(letter.tube.trim)

  <g
    id="letter-{place}"
    class="letter"
    class.lit={is_lit}
    class.needed={is_pink}
    data-letter="{Char(letter.character)}"
    style.--place={place}
  >
    <path class="tube-shadow" d={@path} transform="translate(5 7)"/>
    <path class="glass" d={@path}/>
    <g class="glow"><Glow path={@path}/></g>
    // The mark is for those who can't tell the two colors apart.
    if is_pink {
      <path class="keep-mark" d="M {letter.middle - 34.0} 114 h 40"/>
    }
    if not is_lit { <Embers points={letter.tube.points}/> }
  </g>
}

view Embers(points: [Point]) {
  for ember in 0..ember_count {
    point = points[ember * points.size / ember_count]
    <circle class="ember" cx={point.x} cy={point.y} r="3.5" style.--scatter={ember * 7 % 11 - 5}/>
  }
}
