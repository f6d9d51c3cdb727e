.pair {
  color: var(--fur);
  transform: translate(var(--x), var(--y)) scale(var(--size));
  transition: transform 0.6s ease-in-out;
  animation: arrive 0.6s ease-out;
}

.few .pair > :global(use) { animation: hop 2.6s 0.7s infinite }
.few .pair:nth-child(3n) > :global(use) { animation-duration: 3.7s }
.few .pair:nth-child(3n + 2) > :global(use) { animation-duration: 3.1s; animation-delay: 1.3s }

@keyframes arrive {
  from { transform: translate(var(--from-left), var(--from-top)) scale(calc(var(--size) * 0.3)) }
}

@keyframes hop {
  0%, 12% { transform: none }
  6% { transform: translateY(-4px) }
}

.marching .pair { transition-duration: 1.5s }
.dim { color: #c9cfa5; fill-opacity: 0.5; stroke-opacity: 0.15 }

.crown path { fill: #ffd21f; stroke: var(--ink); stroke-width: 2; stroke-linejoin: round }
.crown circle { fill: #d1281c }

.flag, .crown { animation: appear 0.5s 1.1s backwards }
.flag path { fill: var(--fur); stroke: var(--ink); stroke-width: 1.5; stroke-linejoin: round }
.flag text { fill: var(--ink); text-anchor: middle; font: 700 23px var(--font-heading) }

@keyframes appear {
  from { opacity: 0 }
}
