// Draws the spark, and where it would land.
import ./aim { Aim }
import ./game { Game }
import ./neon { path_through }
import ./point { Point }

pub view Sparkle(game: Game, position: Point) {
  // Shorter, wider strokes lie on top of longer ones, so that the trail tapers.
  for share in 1..=4 {
    <path
      class="trail"
      stroke-width={share * 3}
      d={path_through([position] + game.trail[1..game.trail.size / share])}
    />
  }
  <g
    id="spark"
    class.flying={game.state.spark is :flying(_)}
    transform="translate({position.x.to_fixed(1)} {position.y.to_fixed(1)})"
  >
    <radialGradient id="spark-light">
      <stop offset="0" stop-color="#ffd45e" stop-opacity="0.95"/>
      <stop offset="0.3" stop-color="#ff9a2e" stop-opacity="0.45"/>
      <stop offset="1" stop-color="#ff7a1f" stop-opacity="0"/>
    </radialGradient>
    <circle r="58" fill="url(#spark-light)"/>
    <path
      class="rays"
      transform="rotate({game.ticks * 7})"
      d="M -23 0 H 23 M 0 -23 V 23 M -12 -12 L 12 12 M -12 12 L 12 -12"
    />
    <circle r="9" fill="#fffdf0"/>
  </g>
}

pub view AimLine(jump: Aim) {
  <g class="aim" data-landing={jump.landing.style}>
    <path d={path_through(jump.path.reversed())}/>
    if jump.let_go_after is some(ticks) { <LetGoMark at={jump.path[ticks]}/> }
    if jump.path.last() is some(end) {
      <circle cx={end.x} cy={end.y} r="17"/>
      if jump.landing == :on_pink {
        <path class="cross" d="M {end.x} {end.y} m -8 -8 l 16 16 m 0 -16 l -16 16"/>
      }
    }
  </g>
}

view LetGoMark(at: Point) {
  <g class="let-go" transform="translate({at.x.to_fixed(1)} {at.y.to_fixed(1)})">
    <path d="M 0 -26 V 26"/>
    <text x="14" y="-14">"let go"</text>
  </g>
}
