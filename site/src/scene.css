.scene { grid-area: scene; position: relative; anchor-name: --meadow; container-type: size; overflow: hidden; border-radius: 16px }

/* Zooming is for the parade, where the rabbits are smallest and there's time to look. */
.scene:not(.parade) { pointer-events: none }
.scene:not(.parade) :global(button) { display: none }

/* The buttons have a solid plate, so that the wheel and the bunting never show through them. */
.parade :global(.zoomable-buttons) { top: 0.5rem; bottom: auto; gap: 0; border-radius: 12px; background: var(--ink); box-shadow: 0 0 0 2px #fff }
.scene.parade :global(.zoomable-buttons button) { border: 0; background: none; box-shadow: none; color: #fff }
.scene.parade :global(.zoomable-buttons button:enabled:hover) { background: #fff3 }

/* The scenery runs on past the picture's edges, to fill a frame of any shape. */
svg { display: block; width: 100cqw; height: 100cqh; overflow: visible }

.today {
  position: absolute;
  inset: 0.75rem auto auto 0.75rem;
  display: grid;
  min-width: 8.5rem;
  padding-bottom: 0.35rem;
  overflow: hidden;
  border-radius: 10px;
  background: #fffdf7;
  box-shadow: 0 2px 6px #0003;
  color: var(--ink);
  text-align: center;
}

.today strong { margin-bottom: 0.3rem; padding: 0.2rem 0.7rem; background: #c8402f; color: #fff; font: 700 1.25rem var(--font-heading) }
#head-count { font-weight: 700 }

.paused {
  position: absolute;
  top: 1.25rem;
  left: 50%;
  margin: 0;
  padding: 0.3rem 1.1rem;
  border-radius: 2rem;
  background: var(--ink);
  color: #fff;
  font: 700 1.2rem var(--font-heading);
  translate: -50%;
}

@variant phone {
  .today { inset: 0.4rem auto auto 0.4rem; min-width: 6rem; padding-bottom: 0.15rem; font-size: 0.72rem; line-height: 1.3 }
  .today strong { margin-bottom: 0.15rem; padding-block: 0.05rem; font-size: 0.85rem }
  .paused { inset: 0.4rem 0.4rem auto auto; padding-inline: 0.6rem; font-size: 0.9rem; translate: none }
}

@variant upright {
  /* This is the meadow's height on an upright phone, unless the page has less room than that. */
  .scene { contain-intrinsic-height: min(64vw, 30dvh) }

  /* When it has shrunk, the leaf lies along the sky, where it hides no rabbits. */
  @container (height < 11rem) {
    .today { inset: 0.25rem 0.25rem auto; grid-auto-flow: column; align-items: center; padding: 0; font-size: 0.65rem; white-space: nowrap }
    .today strong { margin: 0; padding-inline: 0.3rem; font-size: 0.8rem }
    .paused { inset: auto 0.25rem 0.25rem auto; padding-block: 0.15rem }
  }
}

/* The frame is small here, so this keeps the zoom buttons off the flags. */
@variant sideways {
  .parade { min-height: 13rem }
}
