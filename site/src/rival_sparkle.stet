// Draws the rival. It's hollow, and has no trail, so that more than its color sets it apart.
import ./point { Point }

pub view RivalSparkle(label: Str, position: Point) {
  <g
    id="rival"
    class="rival"
    transform="translate({position.x.to_fixed(1)} {position.y.to_fixed(1)})"
  >
    <circle r="30"/>
    <path d="M 0 -26 Q 5 -5 26 0 Q 5 5 0 26 Q -5 5 -26 0 Q -5 -5 0 -26 Z"/>
    <text y="-44">{label}</text>
  </g>
}
