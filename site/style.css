@import "stet/look";
@import "./layouts.css";

@palette { color: #c8402f; gray: warm }

:root {
  --font-heading: "Iowan Old Style", "Palatino Linotype", Palatino, Georgia, "Liberation Serif", serif;
  --radius: 12px;
  --paper: light-dark(#fbf2df, #221c19);
  --leaf: light-dark(#fffdf7, #322a25);
  --edge: light-dark(#e3d2b0, #5a4c41);
  --button: light-dark(#f0e2c4, #4a3e35);
  --ink: #3d2b22;
  --good: light-dark(#2c7236, #8fd694);
}

html, body { background: var(--paper) }

/* A notice has colors of its own, and its words can't be read on ours. */
button:not(.primary, .plain, .ghost, :where(.toast *, #notices *)) { background: var(--button) }
button:not(.primary, .plain, .ghost, :where(.toast *, #notices *)):enabled:hover { background: var(--edge) }

/* A notice hangs over the foot of the meadow, since the month's leaf and the zoom buttons are at its
   top. Ours are toasts, and #notices is where Stet would tell of a panic. */
.toasts, #notices {
  --toasts-inset: auto anchor(right) anchor(bottom) anchor(left);
  position-anchor: --meadow;
  inset: var(--toasts-inset);
  width: fit-content;
  max-width: calc(anchor-size(width) - 0.5rem);
  margin: 0 auto min(0.75rem, anchor-size(height) / 30);
}

/* There's room for only the newest, and for none over a dialog's buttons. */
.toast + .toast, .behind-dialog .toast { display: none }

/* A failed save's has a Dismiss button of its own. */
.toast > button ~ :is(kbd, .toast-dismiss) { display: none }

@variant phone {
  .toast { gap: 0.25rem; padding: 0.15rem 0.25rem 0.15rem 0.5rem; font-size: 0.75rem; line-height: 1.15 }
  .toast > button { padding-inline: 0.3rem }
}

.page {
  display: grid;
  grid-template-rows: auto 1fr;
  gap: 0.6rem;
  max-width: 88rem;
  min-height: min(100dvh, 54rem);
  margin: 0 auto;
  padding: 0.6rem 1.25rem 1rem;
}

.page > header { display: flex; align-items: center; gap: 0.4rem }
h1 { margin: 0 auto 0 0; font-size: 1.75rem; font-weight: 700; letter-spacing: 0 }

main {
  display: grid;
  grid-template:
    "scene slip" minmax(21rem, 1fr)
    "calendar calendar" auto
    "controls controls" auto / minmax(0, 1fr) 21rem;
  gap: 0.75rem 1rem;
}

/* Two breeds' rules need a wider card. */
@variant desktop {
  main:has(.calendar.double) { grid-template-columns: minmax(0, 1fr) 26rem }
}

/* The parade's buttons take the big button's place, so a late press could land on any of them. */
.parade-beginning { pointer-events: none }

/* This is the card beside the meadow, which has the order and then the result. */
.slip {
  grid-area: slip;
  display: flex;
  flex-direction: column;
  gap: 0.7rem;
  padding: 1rem 1.15rem;
  border: 1px solid var(--edge);
  border-radius: 16px;
  background: var(--leaf);
}

.slip :is(h2, h3, p, dl, ol) { margin: 0 }

/* Each family has a coat of its own, in the order of the presses. */
.family-0 { --fur: #f2a65a }
.family-1 { --fur: #8fb8ed }
.family-2 { --fur: #f7b7cd }
.family-3 { --fur: #f5dc5c }
.family-4 { --fur: #b89ae0 }
.family-5 { --fur: #fbf6ea }
.family-6 { --fur: #b9825a }
.family-7 { --fur: #72d2c6 }
.family-8 { --fur: #ee7f72 }
.family-9 { --fur: #a9adb5 }
.family-10 { --fur: #d7ec9a }
.family-11 { --fur: #e58ad8 }
.family-12 { --fur: #c4ecf7 }
.family-13 { --fur: #d9bf94 }
.family-14 { --fur: #8790e6 }
.family-15 { --fur: #b5b04e }

@media (prefers-reduced-motion: reduce) {
  * { animation: none !important; transition: none !important }
}

.ribbon-blue { --ribbon: #3572c9 }
.ribbon-red { --ribbon: #d13f34 }
.ribbon-yellow { --ribbon: #e3ac1c }
.ribbon-missed { --ribbon: #b9ad9c }

@variant compact {
  .page { padding: 0.5rem 0.6rem 0 }

  main {
    grid-template:
      "scene" minmax(min(64vw, 30dvh), 1fr)
      "calendar" auto
      "slip" auto
      "controls" auto / minmax(0, 1fr);
    gap: 0.5rem;
  }

  .slip { gap: 0.4rem; padding: 0.6rem 0.75rem }
}

@variant narrow {
  h1 { font-size: 1.05rem; line-height: 1.05 }
  .page > header > button { flex: none }
}

/* On an upright phone, the page may run past the window only by the breed's rule, which is the last
   thing behind the buttons. The meadow shrinks to keep it so, until there's no more to give. */
@variant upright {
  .page { --rule-height: 3.1rem; grid-template: auto minmax(0, 1fr) / minmax(0, 1fr); gap: 0.35rem }
  .page:has(.controls) { max-height: max(100dvh + var(--rule-height) + 0.6rem, 37rem) }
  .page:has(.slip.double) { max-height: max(100dvh + 2 * var(--rule-height) + 0.85rem, 40.35rem) }
  main:has(.controls) { grid-template-rows: minmax(5rem, 1fr) auto auto auto; gap: 0.3rem }
  .slip:not(.result) { gap: 0.25rem; padding: 0.35rem 0.5rem }
}

@variant narrower {
  .page > header { gap: 0.25rem }
  h1 { flex: 1 0 4.4rem; font-size: 0.9rem }
  #place { flex: 0 1 auto; gap: 0.15rem; min-width: 0; padding-inline: 0.45rem; font-size: 0.75rem; line-height: 1.1; white-space: normal }
}

/* The order's card scrolls here, and the page doesn't. */
@variant sideways {
  .page { gap: 0.3rem; padding-top: 0.3rem }
  h1 { font-size: 1.25rem }

  main {
    grid-template:
      "scene slip" minmax(min-content, 1fr)
      "calendar calendar" auto
      "controls controls" auto / minmax(0, 1fr) clamp(21rem, 48%, 25rem);
    gap: 0.25rem 0.5rem;
  }

  .slip:not(.result) { contain: size; min-height: 7rem; overflow-y: auto; padding-block: 0.3rem }
  main:has(.slip.double) { grid-template-columns: minmax(0, 1fr) clamp(21rem, 60%, 30rem) }
  .slip.double { min-height: 6rem }
}
