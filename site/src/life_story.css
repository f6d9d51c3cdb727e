text { fill: var(--ink); text-anchor: middle }
.life { color: var(--fur) }
.age { font: 700 22px var(--font-heading) }
.stage { font: italic 19px var(--font-heading) }
.arrow { fill: none; stroke: var(--ink); stroke-width: 2.5; stroke-linecap: round; stroke-linejoin: round }
