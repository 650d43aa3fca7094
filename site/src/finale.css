.finale {
  position: absolute;
  top: 50%;
  left: 50%;
  translate: -50% -50%;
  display: grid;
  gap: 8px;
  width: clamp(210px, 40%, 300px);
  padding: clamp(12px, 3%, 24px);
  border: 6px double var(--side);
  border-radius: 20px;
  background: var(--paper);
  box-shadow: 0 12px 50px #000a;
  color: var(--ink);
  text-align: center;
}
.solved { --side: #17642c }
.failed { --side: var(--faded-ink) }
h2 { margin: 0; color: var(--side); font: 700 clamp(1.4rem, 4vmin, 2rem)/1.1 var(--font-heading) }
p { margin: 0 0 4px; font-size: 0.9rem }

.confetti { position: absolute; inset: 0; overflow: hidden; pointer-events: none }
.confetti i { position: absolute; top: -20px; width: 9px; height: 15px; background: var(--gate) }

@media (prefers-reduced-motion: no-preference) {
  .finale { animation: pop 0.4s ease-out }
  .confetti i { animation: flutter linear both }
}
@keyframes pop { from { opacity: 0; scale: 0.8 } }
@keyframes flutter {
  85% { opacity: 1 }
  to { top: 100%; opacity: 0; transform: rotate3d(1, 2, 1, 1100deg) }
}
