svg { display: block; width: 100%; overflow: visible; user-select: none; -webkit-tap-highlight-color: transparent }

.lane { stroke: var(--gate); stroke-width: 5; stroke-linecap: round; stroke-dasharray: 9 12 }
.mark circle { fill: var(--gate); stroke: var(--gate-ink); stroke-width: 2 }

.halo { fill: transparent; stroke: transparent; stroke-width: 3 }
.choosable { cursor: pointer }
.choosable .halo { fill: #fff4; stroke: #fffa }
.choosable:hover .halo, .chosen .halo { fill: #fffa; stroke: white }
.chosen .halo { stroke: var(--ink) }
.ready:not(.chosen) .halo { stroke: white; stroke-width: 6 }

@media (prefers-reduced-motion: no-preference) {
  .ready:not(.chosen) .halo { animation: beckon 0.6s ease-in-out infinite alternate }
}
@keyframes beckon { to { scale: 1.25 } }
