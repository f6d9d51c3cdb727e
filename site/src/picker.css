.picker { width: min(50rem, 100vw - 1.5rem); max-width: none; background: var(--paper) }

header { display: flex; flex-wrap: nowrap; align-items: center; gap: 0.75rem; margin-bottom: 0.75rem }
h2 { flex: none; margin: 0; font: 700 1.5rem var(--font-heading) }
#blues { margin: 0 0 0 auto; text-align: end; color: var(--muted-foreground) }
h3 { margin: 1.25rem 0 0.6rem; font: 700 1.1rem var(--font-heading) }

.fairs { display: grid; grid-template-columns: repeat(auto-fill, minmax(14rem, 1fr)); gap: 0.5rem }

.fair {
  display: flex;
  align-items: center;
  justify-content: start;
  gap: 0.7rem;
  padding: 0.65rem 0.75rem;
  border: 1px solid var(--edge);
  border-radius: 12px;
  background: var(--leaf);
  text-align: start;
}

.fair:hover, .fair[aria-current="true"] { border-color: var(--primary) }
small { display: block }

.medal {
  display: grid;
  flex: none;
  place-items: center;
  width: 2.25rem;
  height: 2.25rem;
  border-radius: 50%;
  background: var(--ribbon, var(--edge));
  font-weight: 700;
}

.medal[role="img"] { color: #fff; font-size: 1.15rem }
