.verge { fill: #1d4a40; opacity: 0.6 }
.tuft { fill: none; stroke: #2f6e42; stroke-width: 2; stroke-linecap: round; opacity: 0.5 }
.daisy { fill: var(--gold); stroke: #f3f6df; stroke-width: 4; stroke-linecap: round; stroke-dasharray: 0 1; opacity: 0.7 }

.rail, .posts { fill: none; stroke: var(--paper); stroke-width: 5 }
.posts { stroke-width: 12; stroke-linecap: round; stroke-dasharray: 0 1; stroke-dashoffset: 0.5 }
.pennant { opacity: 0.55 }
.pennant-0 { fill: var(--red) }
.pennant-1 { fill: var(--gold) }
.pennant-2 { fill: #6fb3c9 }

.pen { fill: var(--gate) }
.open .pen { filter: drop-shadow(0 0 9px var(--gate)) }
.door, .gatepost { fill: var(--paper); stroke: var(--gate-ink); stroke-width: 2 }
.door { transition: rotate 0.4s }
.open .door { rotate: 115deg }
.sign { opacity: 0.15; transition: opacity 0.4s }
.open .sign { opacity: 1 }
