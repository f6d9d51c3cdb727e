text { fill: var(--ink); text-anchor: middle }
.life { color: var(--fur) }
.age { font: 700 22px var(--font-heading) }
.stage { font: italic 19px var(--font-heading) }
.arrow { fill: none; stroke: var(--ink); stroke-width: 2.5; stroke-linecap: round; stroke-linejoin: round }
.breed { font: 700 21px var(--font-heading) }
.half .age { font-size: 17px; font-weight: 400 }
.half .stage { font-size: 17px }
