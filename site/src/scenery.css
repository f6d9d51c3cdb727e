.spring { --sky: #c4e8f5; --hills: #a5d3a4; --grass: #aedb85; --leaves: #f9c6d6; --petals: #fff }
.summer { --sky: #9fd8f5; --hills: #7fbd88; --grass: #97cf6f; --leaves: #4f9e55; --petals: #ffe66b }
.autumn { --sky: #fbdcb0; --hills: #c9b076; --grass: #c3cb76; --leaves: #e07b39; --petals: #e08a45 }
.winter { --sky: #cbd9ea; --hills: #dfe8f2; --grass: #f1f5fa; --leaves: #ffffffb0; --petals: #d5e1ef }

.sky, .far-hills, .grass, .leaves { transition: fill 0.8s }
.sky { fill: var(--sky) }
.far-hills { fill: var(--hills) }
.grass { fill: var(--grass) }
.leaves { fill: var(--leaves) }
.sun { fill: #ffe58a; stroke: #fff5c880; stroke-width: 14 }
.cloud { fill: #fffd }

.trunk, .frame, .tufts, .petals { fill: none; stroke-linecap: round; stroke-linejoin: round }
.trunk { stroke: #7b5539; stroke-width: 7 }
.tufts { stroke: #2f5d1f2c; stroke-width: 1.6 }
.petals { stroke: var(--petals); stroke-width: 4.5 }
.rails { stroke: #b98d5f; stroke-width: 3.5 }
.posts { stroke: #a27548; stroke-width: 24; stroke-dasharray: 6 38 }

.frame { stroke: #7d5f56; stroke-width: 3 }
.spoke { stroke-width: 1.4 }
.canvas { fill: #fffaf0 }
.red { fill: #d64a38 }
.gold { fill: #f2b63c }
.door { fill: #5b3028 }

.bunting { animation: lower 0.8s ease-out }
.pennant { fill: #d64a38 }
.pennant:nth-child(4n + 1) { fill: #f2b63c }
.pennant:nth-child(4n + 2) { fill: #4d8fd1 }
.pennant:nth-child(4n + 3) { fill: #fffaf0 }

@keyframes lower {
  from { transform: translateY(-90px) }
}
