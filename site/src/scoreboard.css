/* finale.css leaves room for the heights of .scores and .latest. */
.scores { display: grid; grid-template-columns: 1fr auto 1fr; align-items: center; gap: 12px }
.round { margin: 0; color: var(--faded-ink); font-size: 0.78rem; line-height: 1.2; text-align: center }
.round b { display: block; color: var(--ink); font: 700 1.6rem/1.1 var(--font-heading) }

.score {
  display: grid;
  justify-items: center;
  gap: 2px;
  padding: 6px 8px 8px;
  border-radius: var(--radius);
  background: color-mix(in srgb, var(--side) 9%, transparent);
  color: color-mix(in srgb, var(--side) 85%, black);
  transition: background 0.3s, color 0.3s;
}
.score.moving { background: var(--side); color: white }
.score svg { width: 93px; height: 30px }
.vacant { fill: none; stroke: currentColor; stroke-width: 2; stroke-dasharray: 4 4.9; opacity: 0.6 }
.rosette circle { fill: var(--gate); stroke: white; stroke-width: 2 }

.latest { min-height: 3em; font-size: 0.9rem; line-height: 1.5 }
.no-moves { margin: 0; color: var(--faded-ink); text-align: center; text-wrap: balance }
ol { margin: 0; padding: 0; list-style: none }
li { margin: 0; color: var(--faded-ink) }
li:last-child { color: var(--ink) }
li::before { content: "● " / ""; color: var(--side) }
