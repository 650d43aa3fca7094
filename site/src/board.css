svg { display: block; width: 100%; overflow: visible; user-select: none; -webkit-tap-highlight-color: transparent }

.lane { stroke: var(--gate); stroke-width: 5; stroke-linecap: round; stroke-dasharray: 9 12 }
.mark circle { fill: var(--gate); stroke: var(--gate-ink); stroke-width: 2 }
