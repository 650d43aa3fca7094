fieldset { display: grid; gap: 8px; min-width: 0; margin: 0; padding: 0; border: 0 }
legend { margin-bottom: 6px; padding: 0; color: var(--faded-ink); font-size: 0.85rem; font-weight: 600 }

.tiles { display: grid; grid-auto-flow: column; grid-auto-columns: minmax(0, 1fr); gap: 6px }
.moves { min-height: 58px }
.moves p {
  align-content: center;
  margin: 0;
  padding: 4px 16px;
  border: 1.5px dashed var(--edge);
  border-radius: var(--radius);
  color: var(--faded-ink);
  font-size: 0.9rem;
  text-align: center;
  text-wrap: balance;
}

.tile {
  display: flex;
  flex-direction: column;
  gap: 1px;
  height: auto;
  padding: 7px 1px;
  border: 1.5px solid var(--edge);
  background: var(--wood, white);
  box-shadow: 0 2px 0 var(--edge);
  color: var(--ink);
  line-height: 1.3;
  white-space: normal;
}
.tile b { display: flex; align-items: center; gap: 5px; text-transform: capitalize }
.tile small { color: inherit; font-size: 0.78rem; font-weight: 400 }
.tile:enabled:hover { border-color: var(--faded-ink) }
.tile:disabled { box-shadow: none; opacity: 0.55 }
.tile.ready { background: #ffe58a }
.tile.held { background: var(--steel) }
.tile:enabled[aria-pressed="true"] { border-color: var(--side); box-shadow: 0 0 0 2px var(--side) }
.tile.hinted { border-color: #17642c; box-shadow: 0 0 0 3px #3fa35b }
.mount svg { width: 58px; height: 44px }
