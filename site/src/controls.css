.controls {
  grid-area: controls;
  display: grid;
  grid-template-columns: 1fr minmax(0, 20rem) 1fr;
  align-items: center;
  gap: 1rem;
  min-height: 4rem;
}

.before { justify-content: end }

.big {
  height: 3.5rem;
  border-radius: 2rem;
  box-shadow: 0 4px 0 color-mix(in srgb, var(--primary), black 35%);
  font: 700 1.4rem var(--font-heading);
  touch-action: manipulation;
}

.big:active, .big[aria-disabled="true"] { translate: 0 3px; box-shadow: none }
