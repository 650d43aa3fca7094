/* A result covers the booth's prompt and buttons, which are no use by then. Its margins leave room
   for the score above them and the latest moves below, as scoreboard.css draws those. On a wide
   screen only a puzzle's result is here, and widths.css puts a game's over the board. */
.finale {
  --scores-room: 72px;  /* .scores is 66px high, and this takes half of the gap below it. */
  --latest-room: 48px;  /* .latest is 43px high, and this takes 5px of the gap above it. */

  grid-area: booth;
  z-index: 1;
  display: flex;
  flex-wrap: wrap;
  align-content: center;
  gap: 8px;
  margin: calc(var(--booth-top) + var(--scores-room)) 10px calc(var(--booth-bottom) + var(--latest-room));
  padding: clamp(12px, 3%, 24px);
  border: 6px double var(--side);
  border-radius: 20px;
  background: var(--paper);
  color: var(--ink);
  text-align: center;
}
.finale > * { flex: 1 1 100% }
.finale > button { flex-basis: auto }
.prize { font-size: 1.4rem }
.solved { --side: #17642c }
.failed { --side: var(--faded-ink) }
h2 { margin: 0; color: var(--side); font: 700 clamp(1.4rem, 4vmin, 2rem)/1.1 var(--font-heading) }
p { margin: 0 0 4px; font-size: 0.9rem }

.confetti { grid-area: stage; align-self: center; position: relative; width: 100%; aspect-ratio: 1; overflow: hidden; pointer-events: none }
.confetti i { position: absolute; top: -20px; width: 9px; height: 15px; background: var(--gate) }

@media (prefers-reduced-motion: no-preference) {
  .finale { animation: pop 0.4s ease-out }
  .confetti i { animation: flutter linear both }
}
@keyframes pop { from { opacity: 0; scale: 0.8 } }
@keyframes flutter {
  85% { opacity: 1 }
  to { top: 100%; opacity: 0; transform: rotate3d(1, 2, 1, 1100deg) }
}
