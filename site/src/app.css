main {
  /* The booth's padding, which finale.css has to allow for too. The awning hangs in the top one. */
  --booth-top: 40px;
  --booth-bottom: 12px;

  display: grid;
  grid-template: "stage header" 1fr "stage booth" auto "stage footer" 1fr / minmax(0, max(100dvh, 600px)) 380px;
  justify-content: center;
  column-gap: 20px;
  min-height: 100dvh;
  padding-inline: 8px 24px;
  overflow: clip;
  background: radial-gradient(circle at 38% 50%, #26485a, var(--night) 75%);
}

header { grid-area: header; align-self: end; padding: 10px 0 12px; text-align: center }
h1 { margin: 0; color: var(--gold); font: 700 2.2rem/1.15 var(--font-heading) }
h1 i { color: var(--paper); font-size: 0.65em; font-weight: 400 }
header p { margin: 2px 0 0; color: #bfcbdc; font-size: 0.9rem }

.stage { grid-area: stage; align-self: center; position: relative }

/* The booth wears a striped awning with a scalloped edge. */
.booth {
  grid-area: booth;
  position: relative;
  display: grid;
  gap: 12px;
  padding: var(--booth-top) 16px var(--booth-bottom);
  border-radius: 14px;
  background:
    radial-gradient(circle at 25% 0, #b83a34 9.5px, transparent 10.5px) 0 16px / 40px 11px repeat-x,
    radial-gradient(circle at 75% 0, #ecd9b0 9.5px, transparent 10.5px) 0 16px / 40px 11px repeat-x,
    linear-gradient(90deg, #b83a34 50%, #ecd9b0 0) 0 0 / 40px 16px repeat-x,
    var(--paper);
  box-shadow: 0 14px 40px #0007;
  color: var(--ink);
}

.prompt { margin: 0; outline: none; font: 700 1.3rem/1.25 var(--font-heading); text-align: center }

/* This hangs over the awning, so that it moves no button, even on a phone. */
.repeat {
  position: absolute;
  inset: 0 0 auto;
  align-content: center;
  min-height: 28px;
  margin: 0;
  padding: 0 4px;
  border-radius: 14px 14px 0 0;
  background: var(--gold);
  font-size: 0.8rem;
  line-height: 1.1;
  text-align: center;
  text-wrap: balance;
}

footer {
  grid-area: footer;
  align-self: start;
  display: flex;
  flex-wrap: wrap;
  justify-content: center;
  margin-inline: -20px;
  padding-block: 8px;
}
footer button { gap: 5px; padding-inline: 7px; border: 0; background: none; box-shadow: none; color: var(--paper) }
footer button:enabled:hover { background: #fff2 }
footer p { flex-basis: 100%; margin: 0; color: #9fadc4; font-size: 0.8rem; text-align: center }
