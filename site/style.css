@import "stet/look";

@palette { color: #58bde6; gray: warm }

:root {
  --wood: #2b1d1a;
  --cream: #f8ecd9;
  --font-heading: "Iowan Old Style", "Palatino Linotype", Palatino, Georgia, serif;
}

body { margin: 0; background: var(--wood) }

main {
  display: grid;
  grid-template: minmax(20rem, 1fr) auto / minmax(0, 1fr);
  min-height: 100dvh;
  color: var(--cream);
}

/* The evening sky, seen through the window behind the bottle. */
.stage {
  position: relative;
  overflow: hidden;
  background: linear-gradient(#5d84ab, #a9a9bd 34%, #f0bfa4 64%, #ffd99b 88%);
}

.stage canvas { position: absolute; inset: 0; width: 100%; height: 100% }
.stage header { position: absolute; top: 1.1rem; left: 1.6rem }
h1 { margin: 0; font-size: 1.9rem; font-weight: 500; font-style: italic }
