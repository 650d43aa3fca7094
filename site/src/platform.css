.shade { fill: #10301f; opacity: 0.35 }
.rim { fill: #6b2f25; stroke: #d9a441; stroke-width: 2 }
.bulbs { fill: none; stroke: #ffeaa6; stroke-width: 7; stroke-linecap: round; stroke-dasharray: 0 1 }

.boards { fill: none; stroke: var(--wood); transition: stroke 0.3s }
.divider { stroke: #6b2f25; stroke-width: 1.5; opacity: 0.45 }
.chevrons { fill: none; stroke: #6b2f25; stroke-width: 2.5; stroke-linecap: round; stroke-linejoin: round; opacity: 0.4 }
.considered .boards { stroke: color-mix(in srgb, var(--wood), var(--steel) 60%) }
.held .boards { stroke: var(--steel) }
.held .chevrons { opacity: 0.12 }

.stripe { fill: var(--paper) }
.stripe.red { fill: #b83a34 }
.hem { fill: none; stroke: #d9a441; stroke-width: 3 }
.finial { fill: var(--gold); stroke: #a8741c; stroke-width: 3 }
