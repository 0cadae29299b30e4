// Draws the rival. It's hollow, and has no trail, so that more than its color sets it apart.
import browser
import icons { Icon }
import ./camera { Frame }
import ./point { Point }

pub view RivalSparkle(label: Str, position: Point) {
  <g
    id="rival"
    class="rival"
    transform="translate({position.x.to_fixed(1)} {position.y.to_fixed(1)})"
  >
    <circle r="30"/>
    <path d="M 0 -26 Q 5 -5 26 0 Q 5 5 0 26 Q -5 5 -26 0 Q -5 -5 0 -26 Z"/>
    <text y="-44">{label}</text>
  </g>
}

// This lies over the whole stage, whose shape decides how much is seen around the frame.
pub view RivalMarker(label: Str, position: Point, frame: Frame) {
  var aspect = 1.0

  fn measure(element: HTMLElement) {
    box = element.get_bounding_client_rect()
    if box.height > 0.0 { @aspect = box.width / box.height }
  }

  <div class="stage-edges" on.mount={ResizeObserver(_ => measure(element)).observe(element)}>
    if frame.side_beyond(position.x, @aspect) is some(side) {
      <span
        class="rival-marker"
        data-side={side.name}
        role="img"
        aria-label="{label} is off to the {side.name}"
      >
        <Icon name={if side == :left { icons.arrow_left } else { icons.arrow_right }}/>
        {label}
      </span>
    }
  </div>
}
