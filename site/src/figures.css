.figure { stroke: var(--ink); stroke-width: 2.4; stroke-linejoin: round; stroke-linecap: round }
.coat { fill: var(--side) }
.hair { fill: var(--mane) }
.leg-outline { fill: none; stroke-width: 10.5 }
.legs { fill: none; stroke: var(--side); stroke-width: 6 }
.bridle { fill: none; stroke: var(--mane) }
.eye { fill: var(--ink); stroke: white; stroke-width: 1 }
.saddle { fill: var(--paper); stroke-width: 1.4 }
text { fill: var(--ink); stroke: none; font: 700 16px var(--font-sans); text-anchor: middle }

.emblem { fill: var(--gate-ink); stroke: var(--gate-ink); stroke-width: 2; stroke-linejoin: round; stroke-linecap: round }
