/* The fur takes the color of the element that uses the drawing. */
.fur { fill: currentcolor }
.fur, .white, .hats { stroke: var(--ink); stroke-width: 1.7; paint-order: stroke }
.shadow { fill: #0002 }
.markings { fill: #fffd }
.markings.dark { fill: #3d2b2270 }
.white { fill: #fff }
.pink { fill: #f59aa5 }
.eye { fill: #24160f }
.hats { fill: #f6d976 }
