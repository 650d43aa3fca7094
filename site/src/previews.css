text { font: 700 16px var(--font-sans); text-anchor: middle }
.track, .hoofprint, .shift path { fill: none; stroke: white; stroke-width: 3.5; stroke-linecap: round; stroke-linejoin: round }
.track, .hoofprint, .stop { pointer-events: none }
.track { stroke: #14261c; stroke-width: 24; opacity: 0.25 }

.landing, .shift { cursor: pointer }
.landing circle { fill: #fff5; stroke: white; stroke-width: 3; stroke-dasharray: 8 6 }
.landing rect { fill: var(--ink); stroke: white; stroke-width: 2 }
.landing text { fill: white; font-size: 18px }
.phantom { opacity: 0.55; transition: opacity 0.15s }
.landing:hover .phantom { opacity: 0.9 }

.shift circle { fill: var(--ink); stroke: white; stroke-width: 2.5 }
.shift:hover circle { fill: var(--side) }
.shift circle.reach { fill: transparent; stroke: none }

.stop circle, .seat circle { fill: #fffc; stroke: var(--side); stroke-width: 2 }
.stop text, .seat text { fill: var(--side) }
.aside { translate: 19px -19px; scale: 0.85 }
.seat circle { fill: #fff6; stroke-dasharray: 4 4 }
.pasture circle { fill: #14261c40; stroke: #fff9; stroke-width: 2; stroke-dasharray: 3 6 }
.pasture text { fill: white }
