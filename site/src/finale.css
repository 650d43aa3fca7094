/* A result covers the buttons for a turn, which are no use by then, so the board stays in view. */
.finale {
  grid-area: booth;
  z-index: 1;
  display: flex;
  flex-wrap: wrap;
  align-content: center;
  gap: 8px;
  margin: 74px 14px 56px;
  padding: clamp(12px, 3%, 24px);
  border: 6px double var(--side);
  border-radius: 20px;
  background: var(--paper);
  color: var(--ink);
  text-align: center;
}
.finale > * { flex: 1 1 100% }
.finale > button { flex-basis: auto }
.prize { font-size: 1.4rem }
.solved { --side: #17642c }
.failed { --side: var(--faded-ink) }
h2 { margin: 0; color: var(--side); font: 700 clamp(1.4rem, 4vmin, 2rem)/1.1 var(--font-heading) }
p { margin: 0 0 4px; font-size: 0.9rem }

/* A second tap on the last move mustn't dismiss the result. So its buttons come first, clear of
   where the moves were, and its words take that place. */
@media (max-width: 860px) {
  .finale { align-content: start }
  .finale > button { order: -1; margin-bottom: 32px }
}

@media (width > 860px) {
  .finale { margin: 112px 10px 60px }
  .of-game {
    grid-area: stage;
    place-self: center;
    display: grid;
    width: clamp(210px, 40%, 300px);
    margin: 0;
    box-shadow: 0 12px 50px #000a;
  }
}

.confetti { grid-area: stage; align-self: center; position: relative; width: 100%; aspect-ratio: 1; overflow: hidden; pointer-events: none }
.confetti i { position: absolute; top: -20px; width: 9px; height: 15px; background: var(--gate) }

@media (prefers-reduced-motion: no-preference) {
  .finale { animation: pop 0.4s ease-out }
  .confetti i { animation: flutter linear both }
}
@keyframes pop { from { opacity: 0; scale: 0.8 } }
@keyframes flutter {
  85% { opacity: 1 }
  to { top: 100%; opacity: 0; transform: rotate3d(1, 2, 1, 1100deg) }
}
