/* The styles of the SVG scene. A saved picture has a copy of this file inside it. */
.scene {
  --pink: #ff4f9e;
  --blue: #27cdf5;
  --gold: #ffc94d;
  fill: none;
  stroke-linecap: round;
  stroke-linejoin: round;
  background: #090a1f;
  font-family: Futura, "Century Gothic", "Trebuchet MS", "Liberation Sans", sans-serif;
}

/* Neon */
.halo { stroke: currentColor; }
.gas { stroke: currentColor; stroke-width: 10; }
.core { stroke: #fff; stroke-opacity: 0.88; stroke-width: 3.8; }
.glass { stroke: #383a55; stroke-width: 8; }
.tube-shadow { stroke: #06060f; stroke-width: 9; }

.letter { color: var(--blue); }
.letter.needed { color: var(--pink); }
.letter:not(.lit) .glow { opacity: 0; animation: burn-out 0.3s linear; }

@keyframes burn-out {
  0% { opacity: 0.8; color: #ff9a3d; }
  25% { opacity: 0.1; }
  40% { opacity: 0.35; }
  100% { opacity: 0; color: #ff3d1f; }
}

.keep-mark { stroke: var(--pink); stroke-width: 6; }
.finished .keep-mark { display: none; }

.ember { fill: #ffb347; opacity: 0; }
.running .ember { animation: shower calc(0.8s + var(--scatter) * 0.04s) ease-in; }

@keyframes shower {
  from { opacity: 1; }
  to { translate: calc(var(--scatter) * 9px) 170px; }
}

/* On a finished sign, each survivor stutters now and then, at a pace of its own. */
.finished .lit .glow {
  animation: flicker calc(3.4s + var(--place) * 0.23s) calc(var(--place) * -1.7s) step-end infinite;
}

@keyframes flicker {
  0%, 82%, 93% { opacity: 1; }
  80% { opacity: 0.45; }
  88% { opacity: 0.25; }
  90% { opacity: 0.7; }
}

/* A friend sees the whole name first, and then watches it burn down from left to right. */
.received .letter:not(.lit) .glow {
  animation: retell 0.5s calc(1s + var(--place) * 0.14s) backwards;
}

@keyframes retell {
  0% { opacity: 1; }
  30% { opacity: 0.2; }
  45% { opacity: 0.8; color: #ff9a3d; }
}

.finished .bracket { opacity: 0.2; }

.star { color: var(--gold); opacity: 0.7; }
.star.lit { opacity: 1; }

/* The spark */
.trail { stroke: #ffc23d; stroke-opacity: 0.6; }
.rays { stroke: #ffe9a0; stroke-width: 3; }

.rival circle { fill: #dcd8ff22; }
.rival path { stroke: #dcd8ffcc; stroke-width: 4; fill: #090a1f99; }
.rival text { fill: #dcd8ff; stroke: #090a1f; stroke-width: 6; paint-order: stroke; font-size: 32px; text-anchor: middle; }

.aim { color: #8b87a8; stroke: currentColor; stroke-width: 6; stroke-dasharray: 0 17; }
.aim[data-landing="safe"] { color: #8dff9c; }
.aim[data-landing="too_far"] { color: #ffc94d; }
.aim[data-landing="on_needed"] { color: #ff6a4d; }
.aim circle, .aim .cross { stroke-width: 4; stroke-dasharray: none; }
.aim circle { fill: #090a1fb0; }

.let-go { stroke: #fff; stroke-dasharray: none; }
.let-go text { fill: #fff; stroke: #090a1f; paint-order: stroke; font-size: 34px; }

/* Metalwork */
.pole { stroke: #15122b; stroke-width: 36; stroke-linecap: butt; }
.pole-shine { stroke: #54386b; stroke-width: 5; }
.rim { stroke: #1f7480; stroke-width: 66; }
.bulb-track { stroke: #591b33; stroke-width: 44; }
.plaque { fill: #150f26; stroke: #1f7480; stroke-width: 9; }

.vacancy {
  fill: #ffb08a;
  stroke: #ff4a2b55;
  stroke-width: 12;
  paint-order: stroke;
  font-size: 62px;
  text-anchor: middle;
}

/* Each bulb is a dash of no length, and every third one is bright. */
.bulbs { stroke: #a8683c; stroke-width: 15; stroke-dasharray: 0 50; }
.bulb-glow { stroke: #ffb84d38; stroke-width: 34; }

/* The bulbs go out during a run, when they'd be mistaken for the spark. */
.running .bulbs { stroke: #6e3038; }
.running .chasing { display: none; }

.chasing {
  stroke: #ffe9b0;
  stroke-width: 15;
  stroke-dasharray: 0 150;
  animation: chase 1.2s calc(var(--turn) * 0.4s - 1.2s) step-end infinite;
}

@keyframes chase {
  33.3%, 100% { opacity: 0; }
}

.ledge { stroke: #c3cbdb; stroke-width: 9; }
.strut { stroke: #69728c; stroke-width: 5; }
.bolt { fill: #c3cbdb; }

/* The desert */
.night-stars { stroke: #dcd8ff; stroke-opacity: 0.65; }
.moon { fill: #fff1cf; }
.mesas { fill: #3b1c4b; }
.dunes { fill: #1d1230; }
.cactus { stroke: #0e0b1d; }
.road { fill: #0f0c1d; }
.road-line { stroke: #8a6a38; stroke-width: 6; stroke-dasharray: 90 110; }
.motel { fill: #110d22; }
.eaves { stroke: #3fd6c5; stroke-width: 5; }
.door { fill: #1d4553; }
.window { fill: #231c3d; }
.window.awake { fill: #f2b25c; }
.car { fill: #236672; }
.car-glass { fill: #120f26; }
.chrome { stroke: #b9d4d9; stroke-width: 4; }
.tail-light { stroke: #ff4a3d; stroke-width: 10; }
.wheel { fill: #a9a6bd; stroke: #05040c; stroke-width: 15; }

@media (prefers-reduced-motion: reduce) {
  .scene * { animation: none !important; }
}
