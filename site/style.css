@import "stet/look";

@palette { color: #c8402f; gray: warm }

:root {
  --font-heading: "Iowan Old Style", "Palatino Linotype", Palatino, Georgia, "Liberation Serif", serif;
  --radius: 12px;
  --paper: light-dark(#fbf2df, #221c19);
  --leaf: light-dark(#fffdf7, #322a25);
  --edge: light-dark(#e3d2b0, #51443a);
  --ink: #3d2b22;
  --good: light-dark(#2c7236, #8fd694);
}

body { background: var(--paper) }

.page {
  display: grid;
  grid-template-rows: auto 1fr;
  gap: 0.6rem;
  max-width: 88rem;
  min-height: min(100dvh, 60rem);
  margin: 0 auto;
  padding: 0.6rem 1.25rem 1rem;
}

.page > header { display: flex; align-items: center; gap: 0.4rem }
h1 { margin: 0 auto 0 0; font-size: 1.75rem; font-weight: 700; letter-spacing: 0 }

main {
  display: grid;
  grid-template:
    "scene slip" minmax(21rem, 1fr)
    "calendar calendar" auto
    "controls controls" auto / minmax(0, 1fr) 21rem;
  gap: 0.75rem 1rem;
}

/* This is the card beside the meadow, which has the order and then the result. */
.slip {
  grid-area: slip;
  display: flex;
  flex-direction: column;
  gap: 0.7rem;
  padding: 1rem 1.15rem;
  border: 1px solid var(--edge);
  border-radius: 16px;
  background: var(--leaf);
}

.slip :is(h2, h3, p, dl, ol) { margin: 0 }
