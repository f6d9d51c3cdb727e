.help { background: var(--paper) }
h2 { font: 700 1.5rem var(--font-heading) }
li + li { margin-top: 0.4rem }
h3 { margin: 0; font: 700 1.15rem var(--font-heading) }
ol, ul { margin: 0.75rem 0 1rem }
