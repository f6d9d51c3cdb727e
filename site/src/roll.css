.roll {
  grid-area: controls;
  display: flex;
  flex-wrap: wrap;
  align-items: center;
  justify-content: center;
  gap: 0.4rem 0.5rem;
  min-height: 4rem;
}

.family {
  display: grid;
  gap: 0;
  width: auto;
  padding: 0.35rem 0.9rem;
  border: 1px solid var(--ink);
  border-radius: 12px;
  background: var(--fur);
  color: var(--ink);
  text-align: center;
}

small { color: inherit }
.breed { font-style: italic }
.family[aria-pressed="true"] { box-shadow: 0 0 0 3px var(--primary) }

/* On a phone the cards wrap into rows, which line up if the cards have one width. */
@variant small-cards {
  .roll { align-items: stretch; padding-bottom: 0.6rem }
  .roll > p { align-self: center }
  .family { align-content: center; width: min(13rem, 50% - 0.25rem); padding-inline: 0.4rem }
}
