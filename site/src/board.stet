// Draws the sign's metalwork: its poles, its board, its brackets and its star.
import math { tau }
import ./course { Course, left_edge, star_radius }
import ./neon { Glow, path_through }
import ./point { Point }
import ./rail { Bounds }

pub const ground = 640.0

pub view Board(course: Course) {
  live left = left_edge - 50.0
  live right = course.star().x + 160.0
  live middle = (@left + @right) / 2.0
  live outline =
    "M {@left + 20.0} -320 L {@right + 40.0} -390 L {@right - 40.0} 150 L {@left - 30.0} 150 Z"

  <linearGradient id="enamel" x2="0" y2="1">
    <stop offset="0" stop-color="#10202f"/>
    <stop offset="1" stop-color="#150f26"/>
  </linearGradient>
  for side in [-1, 1] {
    x = @middle + F64(side) * 330.0
    <path class="pole" d="M {x} 150 V {ground + 20.0} m -34 0 h 68"/>
    <path class="pole-shine" d="M {x - 9.0} 150 V {ground}"/>
  }
  <g transform="translate({@middle} 300)">
    <path class="pole" d="M -330 0 H 330"/>
    <rect class="plaque" x="-270" y="-58" width="540" height="116" rx="58"/>
    <text class="vacancy" y="22" textLength="420">"VACANCY"</text>
  </g>
  <path class="rim" d={@outline}/>
  <path class="enamel" d={@outline} fill="url(#enamel)"/>
  <path class="bulb-track" d={@outline}/>
  <path class="bulbs" d={@outline}/>
  for turn in 0..3 {
    <g class="chasing" stroke-dashoffset={-50 * turn} style.--turn={turn}>
      <path class="bulb-glow" d={@outline}/>
      <path d={@outline}/>
    </g>
  }
  for i, bracket in course.brackets key i { <Bracket bounds={bracket.bounds}/> }
}

view Bracket(bounds: Bounds) {
  live half = (bounds.right - bounds.left) / 2.0

  <g class="bracket" transform="translate({bounds.center().x} {bounds.top + 8.0})">
    <path class="strut" d="M {16.0 - @half} 0 L 0 16 L {@half - 16.0} 0"/>
    <path class="ledge" d="M {-@half} 0 H {@half}"/>
    <circle class="bolt" cy="16" r="5"/>
  </g>
}

pub view Star(center: Point, is_lit: Bool) {
  <g class="star" class.lit={is_lit} transform="translate({center.x} {center.y})">
    <Glow path={star_path()}/>
  </g>
}

fn star_path() -> Text {
  corners = List.filled_by(17, corner => {
    angle = F64(corner) * tau / 16.0
    share = if corner % 2 == 1 { 0.34 } else if corner % 4 == 0 { 1.2 } else { 0.8 }
    Point { x: angle.cos(), y: angle.sin() } * (star_radius * share)
  })

  path_through(corners)
}
