.help { width: min(46rem, 100vw - 1.5rem); max-width: none; background: var(--paper) }
h2 { font: 700 1.5rem var(--font-heading) }
li + li { margin-top: 0.4rem }
h3 { margin: 0; font: 700 1.15rem var(--font-heading) }
ol, ul, h3 + p { margin: 0.75rem 0 1rem }
code { white-space: nowrap }

/* Its button gets the focus, which would otherwise scroll a long help to its end. */
footer { position: sticky; bottom: 0; padding-top: 0.5rem; background: var(--paper); box-shadow: 0 1.5rem var(--paper) }
