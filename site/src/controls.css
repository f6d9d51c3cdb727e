.controls {
  grid-area: controls;
  display: grid;
  grid-template-columns: 1fr minmax(0, 20rem) 1fr;
  align-items: center;
  gap: 1rem;
  min-height: 4rem;
}

.before { justify-content: end }

.big-buttons { display: grid; grid-auto-columns: minmax(0, 1fr); grid-auto-flow: column; gap: 0.35rem }

.big {
  height: 3.5rem;
  border-radius: 2rem;
  box-shadow: 0 4px 0 color-mix(in srgb, var(--primary), black 35%);
  font: 700 1.4rem var(--font-heading);
  touch-action: manipulation;
}

.big.named { flex-direction: column; gap: 0; padding: 0; font-size: 1.05rem; line-height: 1.15 }
.breed { display: flex; align-items: center; gap: 0.3rem; --initial-size: 0.7rem }
.named small { color: inherit; font: 400 0.72rem/1.15 var(--font-sans) }

.big:active, .big[aria-disabled="true"] { translate: 0 3px; box-shadow: none }

@variant compact {
  .controls {
    position: sticky;
    bottom: 0;
    grid-template-columns: auto 1fr auto;
    gap: 0.4rem;
    padding: 0.3rem 0 0.6rem;
    background: var(--paper);
  }

  .row { flex-wrap: nowrap; gap: 0.25rem }
}

@variant upright {
  .controls { grid-template-columns: 1fr 1fr; gap: 0.35rem 0.25rem }
  .big-buttons { grid-area: 2 / 1 / 3 / 3 }
  .big { height: 3rem }
}

@variant sideways {
  .controls { grid-template-columns: auto minmax(0, 20rem) auto; justify-content: center; min-height: 0 }
  .big { height: 2.5rem; font-size: 1.1rem }
  .big.named { font-size: 0.85rem }
}

/* The four small buttons shrink as the room runs out, and sooner beside two big ones. */
.row button {
  @variant phone { gap: 0.2rem; padding-inline: 0.4rem; font-size: 0.72rem; white-space: nowrap }
  @variant upright { flex: auto; min-width: 0; padding-inline: 0.2rem }
  @variant narrowest { font-size: 0.68rem }

  .double & {
    @variant narrow-tablet { gap: 0.2rem; padding-inline: 0.4rem; font-size: 0.72rem }
    @variant narrow-sideways { padding-inline: 0.2rem; font-size: 0.68rem }
  }
}
