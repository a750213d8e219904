@import "stet/look";

@palette { color: #58bde6; gray: warm }

:root {
  --wood: #2b1d1a;
  --cream: #f8ecd9;
  --faded: #c7ab91;
  --font-heading: "Iowan Old Style", "Palatino Linotype", Palatino, Georgia, serif;
}

body { margin: 0; background: var(--wood) }

main {
  display: grid;
  grid-template: minmax(20rem, 1fr) auto / minmax(0, 1fr);
  min-height: 100dvh;
  background: var(--wood);
  color: var(--cream);
}

/* The evening sky, seen through the window behind the bottle. */
.stage {
  position: relative;
  overflow: hidden;
  background:
    radial-gradient(circle at 41% 44%, #fffdf2 4.2vmin, rgb(255 236 190 / 0.7) 4.6vmin, transparent 24vmin),
    linear-gradient(#41699a, #a3a3bd 34%, #f0bfa4 64%, #ffd99b 88%);
}

.skyline { position: absolute; bottom: 0; width: 100%; height: 42% }

canvas { position: absolute; inset: 0; width: 100%; height: 100% }
#bottle { touch-action: none }
.stage.inset { display: none }
.tool-tip { cursor: grab }
.tool-tip.gripped { cursor: grabbing }
.tool-shape, .tool-build { cursor: crosshair }

/* A press goes through the header to the picture, except on its buttons. */
.stage header {
  position: absolute;
  inset: 0 0 auto;
  display: flex;
  justify-content: space-between;
  align-items: start;
  gap: 1rem;
  padding: 1rem 1.5rem 2rem;
  background: linear-gradient(rgb(40 72 118 / 0.6), transparent);
  pointer-events: none;
  user-select: none;
}

h1 { margin: 0; font-size: 1.9rem; font-weight: 500; font-style: italic; color: #fffaf0 }

.hint {
  position: absolute;
  bottom: 0.6rem;
  left: 1.5rem;
  margin: 0;
  padding: 0.15rem 0.8rem;
  border-radius: 1rem;
  background: rgb(43 29 26 / 0.75);
  pointer-events: none;
  user-select: none;
}

.hint.refused { background: rgb(150 36 28 / 0.92) }

.toolbar { display: flex; gap: 0.4rem; pointer-events: auto }

.toolbar button {
  border: 0;
  border-radius: 2rem;
  background: rgb(24 38 66 / 0.45);
  box-shadow: none;
  color: #fffaf0;
}

.toolbar button:hover { background: rgb(24 38 66 / 0.7) }
.toolbar button[aria-pressed="true"] { background: var(--cream); color: var(--wood) }

.sill { display: grid; gap: 0.7rem; padding: 0.5rem 1.5rem 0.8rem }

.controls {
  display: flex;
  flex-wrap: wrap;
  justify-content: center;
  align-items: end;
  gap: 0.7rem 1.6rem;
}

.group { display: grid; gap: 0.25rem }
.pair { display: flex; gap: 0.4rem }
.pair button:not(.primary) { background: rgb(255 255 255 / 0.08); color: var(--cream) }
.pair button:not(.primary):hover { background: rgb(255 255 255 / 0.16) }

.caption {
  font-size: 0.7rem;
  letter-spacing: 0.1em;
  text-transform: uppercase;
  color: var(--faded);
}

.segmented { background: rgb(255 255 255 / 0.08) }
.segmented button { color: var(--cream) }
.segmented button[aria-pressed="true"] { background: var(--cream); color: var(--wood) }

.readout {
  display: flex;
  flex-wrap: wrap;
  justify-content: center;
  gap: 0.8rem 2.5rem;
  padding-top: 0.8rem;
  border-top: 1px solid rgb(255 255 255 / 0.1);
  font-size: 0.85rem;
  font-variant-numeric: tabular-nums;
}

.counts, .flock { display: flex; flex-wrap: wrap; gap: 0.6rem 1rem; margin: 0; padding: 0 }

/* Each has a fixed width, so that nothing shifts as the figures change. */
.counts > div, .flock li { display: flex; flex-wrap: wrap; align-items: center; gap: 0 0.4rem; margin: 0 }
.counts > div { width: 11.5rem }
.flock li { width: 7.4rem }
.counts dt, .flock b { display: flex; align-items: center; gap: 0.4rem; font-weight: 600; color: inherit }
.counts dd { margin: 0 }
.detail { flex-basis: 100%; padding-left: 1.1rem; color: var(--faded) }

/* This row is there before any castle is, so that building one doesn't resize the picture. */
.castles, .castles ul { display: flex; flex-wrap: wrap; justify-content: center; gap: 0.3rem 1rem }
.castles { flex-basis: 100%; margin-bottom: -0.4rem }
.castles ul { margin: 0; padding: 0 }
.castles ul:empty { display: none }
.castles li { display: flex; flex-wrap: wrap; align-items: center; gap: 0 0.4rem; min-width: 14.5rem; margin: 0 }
.castles b { font-weight: 600; color: inherit }
.record { margin: 0; font-size: inherit; color: var(--faded) }

.swatch { width: 0.7rem; height: 0.7rem; border-radius: 50% }
.water .swatch { background: #1fa0dc }
.oil .swatch { background: #ffe9bd }
.swatch.pennant { border-radius: 0; clip-path: polygon(0 0, 100% 50%, 0 100%) }

.about { width: min(34rem, 100% - 1.5rem); background: var(--wood); color: var(--cream) }
.about p { color: inherit }
.about h2 { font-size: 1.5rem; font-style: italic; font-weight: 500; outline: none }

@media (orientation: portrait) {
  main { grid-template-rows: calc(47vw + 5rem) minmax(13rem, 1fr) auto }
  .stage.inset { display: block; margin: 0 0.75rem 0.8rem; border-radius: 0.8rem }
}

@media (max-width: 52rem) {
  .stage header { padding: 0.6rem 0.75rem; gap: 0.4rem }
  h1 { font-size: clamp(1rem, 4.9vw, 1.6rem); line-height: 2rem; white-space: nowrap }
  .toolbar { gap: 0.25rem }
  .toolbar button { width: 2.15rem; min-height: 2.15rem; padding: 0 }
  .toolbar span { position: absolute; clip-path: inset(50%); width: 1px; overflow: hidden }
  .hint { left: 0; right: 0; bottom: 0; border-radius: 0; text-align: center; font-size: 0.8rem }
  .sill { padding: 0 0.75rem 1rem }
  .controls { gap: 0.6rem 0.8rem }
  .group, .segmented button { flex-grow: 1 }
  .segmented { display: flex; width: 100% }
  .readout { font-size: 0.78rem }
  .counts, .flock { display: grid; width: 100%; gap: 0.6rem 0 }
  .counts { grid-template-columns: repeat(auto-fit, minmax(10.4rem, 1fr)) }
  .flock { grid-template-columns: repeat(auto-fit, minmax(6.9rem, 1fr)) }
  .counts > div, .flock li { width: auto }
  .castles { justify-content: start; margin: 0 }
  .castles ul { display: grid; grid-template-columns: repeat(3, 1fr); gap: 0; width: 100% }
  .castles li { min-width: 0 }
  .wear { flex-basis: 100% }
}

/* On a phone that's turned sideways the bottle fills the screen, and the rest is below it. */
@media (orientation: landscape) and (max-height: 32rem) {
  main { grid-template-rows: 86dvh auto }
}
