.scene { grid-area: scene; position: relative; overflow: hidden; border-radius: 16px; background: #9fd07a }

/* The scenery runs on past the picture's edges, to fill a frame of any shape. */
svg { position: absolute; inset: 0; width: 100%; height: 100%; overflow: visible }

.pair {
  color: var(--fur);
  transform: translate(var(--x), var(--y)) scale(var(--size));
  transition: transform 0.6s ease-in-out;
  animation: arrive 0.6s ease-out;
}

.few .pair > use { animation: hop 2.6s 0.7s infinite }
.few .pair:nth-child(3n) > use { animation-duration: 3.7s }
.few .pair:nth-child(3n + 2) > use { animation-duration: 3.1s; animation-delay: 1.3s }

@keyframes arrive {
  from { transform: translate(var(--from-left), var(--from-top)) scale(calc(var(--size) * 0.3)) }
}

@keyframes hop {
  0%, 12% { transform: none }
  6% { transform: translateY(-4px) }
}
