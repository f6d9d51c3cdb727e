.help { background: var(--paper) }
h2 { font: 700 1.5rem var(--font-heading) }
ol { margin: 0.75rem 0 1rem }
