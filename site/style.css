@import "stet/look";
@import "./scene.css";

@palette { color: #ff4f9e }

:root {
  --radius: 10px;
  --font-heading: Futura, "Century Gothic", "Trebuchet MS", "Liberation Sans", sans-serif;
}

body { background: #0b0917; }

main {
  position: relative;
  display: flex;
  flex-direction: column;
  min-height: 100dvh;
  background: #0b0917;
}

.masthead {
  position: absolute;
  inset: 1rem 1rem auto 1.25rem;
  z-index: 1;
  display: flex;
  gap: 1rem;
  align-items: start;
  justify-content: space-between;
}

h1 {
  color: #ffe9b0;
  font-size: clamp(0.85rem, 3.4vw, 1.3rem);
  letter-spacing: 0.18em;
  text-transform: uppercase;
  text-shadow: 0 0 0.8em #ff8a3d;
}

.masthead p { color: #cfc7ea; font-size: 0.95rem; }
.running .masthead p { display: none; }

.options { display: flex; gap: 0.4rem; }
.options button { border: 1px solid #463c66; background: #17132b; color: #b3a9cf; }
.options [aria-pressed="true"] { color: #ffc94d; border-color: #ffc94d88; }

#stage { position: relative; flex: 1; min-height: 13rem; outline: none; }
.scene { position: absolute; width: 100%; height: 100%; }
.stage-edges { position: absolute; inset: 0; pointer-events: none; }

/* It's below the letters, where it hides no landing. */
.rival-marker {
  position: absolute;
  bottom: 0.5rem;
  display: flex;
  gap: 0.3rem;
  align-items: center;
  padding: 0.15rem 0.6rem;
  border: 1px solid #dcd8ff88;
  border-radius: 2rem;
  background: #090a1fd0;
  color: #dcd8ff;
}

.rival-marker[data-side="left"] { left: 0.4rem; }
.rival-marker[data-side="right"] { right: 0.4rem; flex-direction: row-reverse; }

.panel {
  display: grid;
  align-items: center;
  min-height: 9.5rem;
  padding: 1rem max(1rem, 50% - 36rem);
  border-top: 1px solid #2c2444;
}

.panel :is(p, h2, dl) { margin: 0; overflow-wrap: anywhere; }

.caption {
  color: #b3a9cf;
  font-size: 0.72rem;
  font-weight: 600;
  letter-spacing: 0.14em;
  text-transform: uppercase;
}

.panel :is(input, button:not(.primary)) { border: 1px solid #463c66; background: #17132b; }
.panel button:not(.primary):hover { background: #282147; }

.toasts { --toasts-inset: 4rem 1rem auto auto; overflow-wrap: anywhere; }

/* If a link can't be copied it's shown, and it may be longer than a phone's screen. */
.toast { max-height: 50dvh; overflow-y: auto; align-items: safe center; }

/* Choosing a word */
.menu-panel {
  display: grid;
  grid-template-columns: 19rem 1fr auto;
  gap: 1rem 2rem;
  align-items: start;
}

.name-field { display: grid; grid-template-columns: 1fr auto; gap: 0.4rem; }
.name-field :is(label, small) { grid-column: 1 / -1; }
.name-field input { min-width: 0; font-size: 1.05rem; }

.words { grid-column: 2 / -1; display: flex; flex-wrap: wrap; gap: 0.4rem; }
.words :is(.caption, .warning) { width: 100%; }
.words input { flex: 1 1 8rem; width: 8rem; max-width: 14rem; border-radius: 2rem; }
.word { border-radius: 2rem; font-size: 1rem; }

.panel button[aria-pressed="true"] {
  border-color: #ff4f9e;
  background: #3a1232;
  color: #ffd9ea;
  box-shadow: 0 0 0.8rem #ff4f9e66;
}

.briefing { grid-column: 1 / 3; align-self: center; font-size: 1rem; }

.best { color: #ffc94d; }

.actions { display: flex; flex-wrap: wrap; gap: 0.5rem; justify-content: end; align-items: center; }
.actions button { min-height: 2.6rem; }
.panel .primary { background: #ffc94d; color: #241500; font-weight: 700; }
.panel kbd { border-color: currentColor; background: none; color: inherit; opacity: 0.65; }

/* Playing */
.play-panel { display: grid; grid-template-columns: 1fr auto; gap: 0.8rem 2rem; align-items: center; }
.score { display: flex; gap: 2rem; }
.score dd { margin: 0; font-size: 1.6rem; line-height: 1.2; font-variant-numeric: tabular-nums; }
.score :is(dt, dd:not(.target)) { white-space: nowrap; }
.target, .result-panel h2 { color: #ffd9ea; text-shadow: 0 0 0.6em #ff4f9e; }
.advice { grid-area: 2 / 1; font-size: 1rem; }
.play-panel .actions { grid-area: 2 / 2; }

.pad { grid-area: 1 / 2; display: flex; gap: 0.5rem; }
.pad button { width: 4.5rem; height: 3rem; touch-action: none; -webkit-user-select: none; user-select: none; }
.pad .jump { flex: 1; width: auto; }

.result-panel { display: flex; flex-wrap: wrap; gap: 1rem 2rem; align-items: center; }
.result-panel .actions { flex: 1 1 auto; }
.result-panel .arriving { opacity: 0.4; pointer-events: none; }
.result-panel h2 { font-size: 1.7rem; }
.result-panel p { margin-top: 0.3rem; font-size: 1rem; }

@media (width < 52rem) {
  .menu-panel, .play-panel { grid-template-columns: 1fr; }
  .words, .briefing, .advice, .pad, .play-panel .actions { grid-area: auto; }
  .pad button { width: min(4.5rem, 20vw); height: 4.5rem; }
  .pad .go-back { width: 3.25rem; margin-left: 0.75rem; }
  .actions button { flex: 1 1 auto; }

  /* The advice keeps a thumb on the pad well away from "Start over". */
  .advice { order: 1; min-height: 2lh; }
  .pad { order: 2; }
}

/* On an upright phone, the whole sign fits below the heading, and only its sky goes on behind it. */
@media (width < 40rem) and (orientation: portrait) {
  .masthead { display: grid; grid-template-columns: 1fr auto; gap: 0 1rem; align-items: center; }
  .masthead hgroup { display: contents; }
  .masthead p { grid-area: 2 / 1 / 3 / 3; font-size: 0.85rem; line-height: 1.3; }
  main:not(.running) .masthead { position: static; margin: 1rem 1rem 0 1.25rem; }
  main:not(.running) #stage { min-height: 4rem; clip-path: inset(-10rem 0 0); }
  main:not(.running) .scene { overflow: visible; }
  .menu-panel { row-gap: 0.6rem; }
  .score { gap: 1rem; }
  .score dd { font-size: 1.3rem; }

  @media (height < 44rem) {
    main:has(.menu-panel :is(.warning, .best)) .masthead p { display: none; }
  }
}

/* A phone on its side keeps its height for the sign. */
@media (height < 30rem) and (orientation: landscape) {
  #stage { min-height: 10rem; }
  .masthead p, .running h1 { display: none; }
  .panel { min-height: 0; padding-block: 0.5rem; }
  .play-panel { grid-template-columns: auto 1fr; gap: 0.4rem 1rem; }
  .score { gap: 1rem; }
  .score dd { font-size: 1.1rem; }
  .advice { position: absolute; grid-area: auto; inset: 0.6rem 8rem auto 1rem; }
  .play-panel .actions { grid-area: 1 / 2; }
  .pad { grid-area: 2 / 1 / 3 / 3; }
  .pad button { width: 6rem; height: 3.4rem; }
  .pad .go-back { width: 5rem; margin-left: auto; }
  .pad .jump { flex: 0 1 12rem; }
}

@media (pointer: coarse), (width < 30rem) {
  .panel kbd { display: none; }
}
