@import "stet/look";
@import "./widths.css";

@palette { color: #b83a34; gray: warm }

:root {
  --font-heading: "Iowan Old Style", "Palatino Linotype", Palatino, Georgia, serif;
  --radius: 10px;
  --night: #121c33;
  --paper: #fff6e2;
  --ink: #33201c;
  --faded-ink: #6f5a4c;
  --edge: #dcc9a3;
  --red: #d9483b;
  --gold: #f5c451;
  --steel: #aab4c0;
}

/* These classes color whatever belongs to a side, a ring or a gate, on the board or off it. */
.side-children { --side: #d93a2f; --mane: #ffd564 }
.side-parents { --side: #2857ad; --mane: #eef4ff }
.side-neither { --side: var(--faded-ink) }
.ring-inner { --wood: #f6e3ba }
.ring-middle { --wood: #e9c68f }
.ring-outer { --wood: #d9a86c }
.gate-sun { --gate: #ffdb3d; --gate-ink: #8a4b00 }
.gate-heart { --gate: #ffa3c4; --gate-ink: #a3154d }
.gate-moon { --gate: #c7adff; --gate-ink: #4b2a9c }
.gate-clover { --gate: #b4f2a0; --gate-ink: #17642c }
.gate-star { --gate: #8fe3ff; --gate-ink: #075a80 }

html, body { background: var(--night) }
dialog { background: var(--paper); color: var(--ink) }
dialog h2 { font: 700 1.7rem/1.2 var(--font-heading) }
