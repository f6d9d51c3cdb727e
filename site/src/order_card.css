.slip { justify-content: space-evenly }

.wanted { font: italic 400 1.15rem var(--font-heading); letter-spacing: 0; text-align: center }
.wanted strong { display: block; color: var(--primary-text); font: normal 700 4.25rem/1 var(--font-heading) }

.gauge { flex: none; width: 100%; height: 1.1rem; border: 1px solid var(--edge); border-radius: 1rem; background: var(--paper) }
.share { fill: var(--fur); stroke: var(--ink); vector-effect: non-scaling-stroke }
.surplus { fill: #c8281ac0 }

.figures { display: grid; grid-template-columns: repeat(3, 1fr); gap: 0; text-align: center }
.figures div { display: grid; gap: 0; margin: 0 }
dt { margin: 0; font-size: 0.8rem }
dd { margin: 0; font: 700 1.6rem var(--font-heading) }

.advice {
  display: grid;
  flex: 1;
  place-items: center;
  min-height: 3.8rem;
  max-height: 10rem;
  padding: 0.5rem 0.8rem;
  border-radius: 10px;
  background: var(--paper);
  font-size: 1rem;
  line-height: 1.35;
  text-align: center;
  text-wrap: balance;
}

.urgent { font: 700 1.6rem var(--font-heading) }
.good { background: light-dark(#e1f3d8, #23391f); color: var(--good); font-weight: 700 }
.bad { background: light-dark(#fce0d9, #45231d); color: light-dark(#9c2617, #ffb4a8); font-weight: 700 }

@variant small-cards {
  .slip { display: grid; grid-template-columns: 1fr 1.25fr; align-items: center }
  .wanted { font-size: 0.85rem; line-height: 1.2 }
  .wanted strong { display: inline; font-size: 2.2rem }
  .lead { display: block }
  .figures { grid-area: 1 / 2; grid-template-columns: repeat(3, auto) }
  dt { font-size: 0.75rem; white-space: nowrap }
  dd { font-size: 1.3rem }
  .gauge, .advice, .rule { grid-column: 1 / -1 }
  .gauge { height: 0.75rem }
  .advice { min-height: 2.9rem; padding: 0.25rem 0.5rem; font-size: 0.85rem }
  .urgent { font-size: 1.3rem }
  .rule { align-content: center; min-height: var(--rule-height, auto); font-size: 0.8rem; line-height: 1.3 }
}

/* A double order has a row for each breed, with the presses and par beside them. */
.slip.double { display: flex; align-items: stretch; gap: 0.5rem }
.counts { display: grid; grid-template-columns: 1fr auto auto; align-items: center; column-gap: 0.4rem }
.counts * { white-space: nowrap }
.counts .lead { font: italic 400 1.15rem/1.2 var(--font-heading); letter-spacing: 0 }
.heading, .counts dt { color: var(--muted-foreground); font-size: 0.8rem; font-weight: 400; line-height: 1.2 }
.counts .wanted { position: relative; display: flex; grid-column: 1; align-items: center; gap: 0.3rem; font-size: 1.15rem; line-height: 1 }
.counts strong { font-size: 2.4rem }
.coming { position: relative; text-align: center }
.coming, .counts dd { font: 700 1.5rem/1 var(--font-heading) }
.counts .gauge { grid-column: 1 / 3; height: 0.7rem; margin-bottom: 0.1rem }
.counts .figures { grid-area: 1 / 3 / 6; grid-template-columns: auto; align-content: space-around; align-self: stretch; padding-left: 0.4rem; border-left: 1px solid var(--edge) }
.double .urgent { font-size: 1.3rem; line-height: 1.15; white-space: pre-line }

@variant low {
  .counts strong { font-size: 1.9rem }
  .double .rule { font-size: 0.8rem; line-height: 1.3 }
}

@variant small-cards {
  .slip.double { --initial-size: 0.7rem; gap: 0.25rem }
  .counts .lead, .counts .wanted { font-size: 0.85rem; line-height: 1 }
  .heading, .counts dt { font-size: 0.7rem; line-height: 1 }
  .counts strong { font-size: 1.3rem }
  .coming, .counts dd { font-size: 1.1rem }
  .counts .gauge { height: 0.35rem; margin: 0 }
  .double .advice { flex: 1 0 auto; min-height: 2.4rem; padding-block: 0.15rem; font-size: 0.85rem; line-height: 1.2 }
  .double .urgent { font-size: 0.95rem; line-height: 1.1 }
}

@variant low-sideways {
  .slip.double { justify-content: start; gap: 0.15rem; padding-block: 0.2rem }
  .double .advice { min-height: 2.2rem }
  .double .bad { font-size: 0.75rem }
  .double .rule { font-size: 0.72rem; line-height: 1.2 }
}
