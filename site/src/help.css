.help { width: min(66rem, 100vw - 1rem); max-width: none }
h2 { outline: none }

dl { display: grid; grid-template-columns: auto 1fr; align-items: start; gap: 6px 16px }
dt { display: flex; align-items: center; gap: 6px; color: var(--primary-text); font-size: inherit; font-weight: 700 }
dd { margin: 0 }

.diagram { display: block; width: min(100%, 24rem); margin-inline: auto }
.diagram rect { fill: #35744a }
.diagram circle, .pen { fill: var(--gate) }
.diagram text { fill: white; font-size: 15px; text-anchor: middle }
.ride, .lane { fill: none; stroke: white; stroke-width: 3; stroke-linecap: round }
.lane { stroke: var(--gate); stroke-dasharray: 7 9 }
