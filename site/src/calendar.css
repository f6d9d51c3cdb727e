.calendar { grid-area: calendar }
.caption { margin: 0 0 0.55rem; text-align: center; font-size: 0.85rem; color: var(--muted-foreground) }

ol { --between: 0.4rem; display: flex; justify-content: center; gap: var(--between); margin: 0; padding: 0; list-style: none }

li { position: relative; flex: 0 1 6rem; min-width: 0; margin: 0 }
.caption b { color: var(--foreground) }

/* A year's heading stands on a rule that runs down beside its first month, in the top row. */
ol:has(.year) { --year-height: 1.15rem; margin-top: -0.45rem; padding-top: var(--year-height) }

.year {
  position: absolute;
  inset: calc(-1 * var(--year-height)) auto 0 calc(-0.5 * var(--between) - 1px);
  padding-left: 0.3rem;
  border-left: 2px solid var(--muted-foreground);
  font-size: 0.75rem;
  font-weight: 700;
  line-height: 1;
  white-space: nowrap;
  pointer-events: none;
}

.month {
  position: relative;
  display: block;
  width: 100%;
  padding: 0;
  opacity: 1;
  color: var(--foreground);
  overflow: hidden;
  border: 1px solid var(--edge);
  border-radius: 10px;
  background: var(--leaf);
  text-align: center;
  transition: translate 0.2s, opacity 0.3s;
}

.name {
  display: block;
  padding: 0.1rem 0;
  background: var(--edge);
  font-size: 0.75rem;
  font-weight: 700;
  letter-spacing: 0.06em;
  text-transform: uppercase;
}

.worth { position: relative; isolation: isolate; display: block; font: 700 1.65rem/3.1rem var(--font-heading); font-variant-numeric: lining-nums }
.month:enabled:hover { border-color: var(--primary) }

.blot { color: #fff }

.blot::before {
  content: "";
  position: absolute;
  z-index: -1;
  inset: 20% calc(50% - 1.05rem);
  border-radius: 58% 42% 65% 35% / 45% 60% 40% 55%;
  background: #33407a;
  box-shadow: 2px 2px 0 1px #33407a, -3px 1px 0 -1px #33407a;
}

/* A pencil mark is a ring round the number. */
[aria-pressed="true"] .worth::after {
  content: "";
  position: absolute;
  inset: 9% 6%;
  border: 2.5px solid var(--primary-text);
  border-radius: 52% 48% 55% 45% / 58% 50% 50% 42%;
  rotate: -7deg;
}

.pressed { border-color: var(--ink); background: var(--fur); color: var(--ink) }
.pressed .name { background: #0002 }
.past:not(.pressed) { opacity: 0.5 }

[aria-current] { translate: 0 -5px; box-shadow: 0 0 0 3px var(--primary); animation: flip 0.35s ease-out }
[aria-current] .name { background: var(--primary); color: var(--primary-foreground) }
.sand { position: absolute; inset: auto 0 0 auto; height: 6px; background: var(--primary) }

/* A double order's leaf has a button for each breed, the first above the second. */
.half { display: flex; align-items: center; gap: 0; width: 100%; min-height: 0; padding: 0 0 0 var(--initial-inset, 0.4rem); border-radius: 0; opacity: 1; color: inherit; outline-offset: -3px }
.half + .half { border-top: 1px solid var(--edge) }
.half:enabled:hover { background: #8882 }
.half .worth { flex: 1; font-size: var(--half-size, 1.35rem); line-height: var(--half-height, 2rem); text-align: center }
.half .worth::after { inset: 5% 1px; max-width: 3.4rem; margin-inline: auto; border-width: 2px; border-radius: 36% 30% 38% 32%; rotate: -2deg }
.passed-over > :global(*) { opacity: 0.4 }
.passed-over .worth { text-decoration: line-through }
.double .sand { height: 4px; pointer-events: none }
.breed-sum { display: inline-block; margin-inline: 0.5rem }

@keyframes flip {
  from { transform: perspective(20rem) rotateX(-80deg) }
}

@variant compact {
  .caption { font-size: 0.75rem; line-height: 1.25; min-height: 2.5em; margin-bottom: 0.3rem }
  ol { --between: 0.2rem; row-gap: 0.3rem }
  ol:has(.year) { --year-height: 0.9rem; margin-top: -0.2rem }
  .year { font-size: 0.65rem }
  .name { padding: 0; font-size: 0.65rem }
  .worth { font-size: 1.15rem; line-height: 2.1rem }
  .blot::before { inset: 20% calc(50% - 0.75rem) }
  [aria-current] { translate: 0 -2px }
  .double { --half-size: 1rem; --half-height: 1.6rem; --initial-size: 0.6rem; --initial-inset: 0.1rem }
  .double .sand { height: 3px }
  .double .name { line-height: 1.25 }
}

@variant upright {
  ol { flex-wrap: wrap }
  li { flex: 0 0 calc(100% / var(--across) - 0.2rem) }
}

@variant low-upright {
  .worth { line-height: 1.7rem }
  .double { --half-height: 1.4rem }
}

@variant sideways {
  .caption { min-height: 0 }
  .worth { font-size: 1rem; line-height: 1.8rem }
  ol:has(.year) .worth { line-height: 1.4rem }
  ol:has(.year) .blot::before { inset-block: 12% }
}

@variant low-sideways {
  .double { --half-size: 0.9rem; --half-height: 1.25rem }
  .double .caption { line-height: 1.1 }
}
