.book { width: min(42rem, 100vw - 1rem); max-width: none }
.cover { display: flex; flex-wrap: wrap; justify-content: space-between; align-items: baseline; gap: 0 8px }
.cover > * { margin: 0 }
h2 { outline: none }
section { display: grid; grid-template-columns: repeat(3, minmax(0, 1fr)); gap: 6px }
h3 { grid-column: 1 / -1; margin: 0; color: var(--primary-text); font-size: 1rem }

.entry {
  flex-direction: column;
  align-items: start;
  gap: 0;
  height: auto;
  padding: 5px 8px;
  border: 1.5px solid var(--edge);
  background: white;
  text-align: start;
  white-space: normal;
}
.entry:hover, .entry[aria-current="true"] { border-color: var(--primary) }

.entry > small { color: var(--faded-ink); font-weight: 400 }

.star { display: inline-grid; grid-auto-flow: column; justify-content: center; align-items: center; gap: 4px }
.star :global(svg) { grid-area: 1 / 1; width: 1.3em; height: 1.3em }
.star small { color: inherit; font-size: 0.9em; font-weight: 600 }
.gold { color: #8a5a00 }
.gold :global(svg) { fill: var(--gold) }
.silver { color: #566270 }
.silver :global(svg + svg) { fill: #8793a3 }

.heading, .goal { display: flex; justify-content: space-between; align-items: center; gap: 8px; text-align: start }
h1 { margin: 0; color: var(--gold); font: 700 1.3rem/1.15 var(--font-heading) }
.heading button { flex: none; background: #fff2; color: var(--paper) }
.heading button:hover { background: #fff3 }
.goal { margin: 2px 0 0; color: var(--paper); font-size: 1rem }
.goal span { flex: none; color: var(--gold) }
