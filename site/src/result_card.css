.result { align-items: center; justify-content: center; text-align: center }
h2 { font: 700 1.8rem var(--font-heading); outline: none }
.sentence { font-size: 1.3rem; line-height: 1.15; text-wrap: balance }

.rosette { width: 6.5rem; flex: none; animation: pin 0.7s cubic-bezier(0.3, 1.6, 0.5, 1) }
.rosette g { fill: var(--ribbon) }
.tails { fill: color-mix(in srgb, var(--ribbon), black 18%) }
.middle { fill: #fffaf0; stroke: #f2d27a; stroke-width: 3 }
text { fill: var(--ink); font: 700 24px var(--font-heading); text-anchor: middle }
.long { font-size: 19px; translate: 0 -2px }

.actions { display: flex; flex-wrap: wrap; justify-content: center; gap: 0.5rem }

@keyframes pin {
  from { transform: scale(0) rotate(-40deg) }
}

@variant small-cards {
  .result { display: grid; grid-template-columns: auto 1fr; column-gap: 0.75rem }
  .rosette { grid-row: span 2; width: 4rem }
  h2 { font-size: 1.5rem }
  .sentence { font-size: 1.1rem }
  .actions { grid-column: 1 / -1 }
}
