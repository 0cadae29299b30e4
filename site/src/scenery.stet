// Draws the desert around the sign. Here x = 0 is below the sign's middle, and y = 0 is the ground.
import random
import ./board { ground }

// The land and sky go on this far each way, to fill a window of any shape.
const far = 9000

const far_mesas =
  "M -9000 0 V -90 L -3300 -60 l 200 -190 h 420 l 160 170 L -1750 -70 l 130 -90 l 40 -150"
    + " h 260 l 30 60 h 70 l 40 110 l 190 90 L -200 -40 L 480 -70 l 110 -70 l 26 -130 h 50 l 16 90 h 30"
    + " l 14 -60 h 34 l 24 110 l 160 70 L 1350 -80 l 120 -70 l 40 -120 h 480 l 50 130 l 240 90 L 9000 -90 V 0 Z"

const dunes = "M -9000 -20 H -2400 Q -1700 -90 -1000 -30 Q -400 0 300 -40 Q 900 -70 2800 -20 H 9000 V 900 H -9000 Z"

// Each star is a stroke of no length, so that a few paths can hold them all.
fn star_field(seed: u64, count: Int) -> Text {
  var dice = random.new(seed), path = ""
  for _ in 0..count {
    path.add("M{dice.below(6000) - 3000} {-420 - dice.below(3600)}h0")
  }

  path
}

pub view Desert(middle: F64) {
  <linearGradient id="dusk" gradientUnits="userSpaceOnUse" x1="0" x2="0" y1="-1500" y2="0">
    <stop offset="0" stop-color="#090a1f"/>
    <stop offset="0.45" stop-color="#1c1545"/>
    <stop offset="0.72" stop-color="#4a2160"/>
    <stop offset="0.88" stop-color="#a63d63"/>
    <stop offset="1" stop-color="#f58a55"/>
  </linearGradient>
  <g transform="translate({middle} {ground})">
    <rect x={-far} y={-far} width={2 * far} height={far} fill="url(#dusk)"/>
    <path class="night-stars" stroke-width="4" d={star_field(1, 700)}/>
    <path class="night-stars" stroke-width="8" d={star_field(2, 110)}/>
    <path class="moon" d="M 780 -1160 a 62 62 0 1 0 66 88 a 58 58 0 0 1 -66 -88"/>
    <path class="mesas" d={far_mesas}/>
    <path class="dunes" d={dunes}/>
    <Motel/>
    <Cactus x={-1180} scale={1.15}/>
    <Cactus x={-820} scale={0.6}/>
    <Cactus x={-1900} scale={0.8}/>
    <Cactus x={1850} scale={1.0}/>
    <rect class="road" x={-far} y="50" width={2 * far} height="900"/>
    <path class="road-line" d="M {-far} 122 H {far}"/>
    <Car/>
  </g>
}

view Cactus(x: Int, scale: F64) {
  <g class="cactus" transform="translate({x} 20) scale({scale})">
    <path stroke-width="38" d="M 0 0 V -250"/>
    <path stroke-width="26" d="M 0 -80 q -62 0 -62 -50 v -50 M 0 -120 q 58 0 58 -46 v -44"/>
  </g>
}

view Motel() {
  <g transform="translate(620 24)">
    <path class="motel" d="M 0 0 V -130 H -40 l -20 -56 L 260 -150 H 900 v 20 h -30 V 0 Z"/>
    <path class="eaves" d="M -40 -130 H 900"/>
    for room in 0..6 {
      <rect class="door" x={36 + room * 140} y="-92" width="38" height="92"/>
      <rect
        class="window"
        class.awake={room % 3 != 1}
        x={88 + room * 140}
        y="-88"
        width="54"
        height="44"
      />
    }
  </g>
}

view Car() {
  <linearGradient id="beam">
    <stop offset="0" stop-color="#ffe9b0" stop-opacity="0.55"/>
    <stop offset="1" stop-color="#ffe9b0" stop-opacity="0"/>
  </linearGradient>
  <g transform="translate(-860 96)">
    <path fill="url(#beam)" d="M 356 -56 L 820 -96 V 6 L 356 -42 Z"/>
    <path class="car" d="M 0 -84 L 84 -68 l 38 -42 h 104 l 44 42 l 76 4 q 16 4 14 44 H 14 Z"/>
    <path class="car-glass" d="M 104 -70 l 26 -30 h 40 v 30 Z M 180 -70 v -30 h 40 l 30 30 Z"/>
    <path class="chrome" d="M 24 -50 H 340"/>
    <path class="tail-light" d="M 5 -72 l 3 16"/>
    for x in [84, 288] { <circle class="wheel" cx={x} cy="-20" r="17"/> }
  </g>
}
