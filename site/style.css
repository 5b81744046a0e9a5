@import "stet/look";

@palette { color: #7a4a32; gray: warm; buttons: ink }

:root {
  --font-prose: "Iowan Old Style", Charter, "Palatino Linotype", Georgia, "Liberation Serif", serif;
  --paper: light-dark(#fffdf8, #23201d);
  --panel: light-dark(#f8f4ec, #1b1917);
  --desk: light-dark(#ebe4d7, #121110);
  --misread: light-dark(#bb2218, #ff8d80);
  --losing-count: light-dark(#9a5a00, #efb04f);
  --hatching: repeating-linear-gradient(135deg, #8884 0 1.5px, #8881 1.5px 6px);
}

/* A tint is a hue. Its wash goes behind text, and its ink is for names and dots. */
[class*="tint-"] {
  --wash: light-dark(oklch(0.9 0.062 var(--hue)), oklch(0.42 0.08 var(--hue)));
  --ink: light-dark(oklch(0.47 0.13 var(--hue)), oklch(0.84 0.11 var(--hue)));
}

.tint-rose { --hue: 10 }
.tint-sky { --hue: 240 }
.tint-amber { --hue: 88 }
.tint-fern { --hue: 150 }
.tint-violet { --hue: 303 }
.tint-teal { --hue: 192 }
.tint-clay { --hue: 50 }
.tint-olive { --hue: 118 }
.tint-orchid { --hue: 335 }
.tint-indigo { --hue: 272 }
.tint-none { --wash: light-dark(#e6e1d8, #3b3733); --ink: var(--muted-foreground) }

/* A tint thins with each turn that the reader has had to count. */
.fade-0 { --strength: 100% }
.fade-1 { --strength: 78% }
.fade-2 { --strength: 62% }
.fade-3 { --strength: 48% }
.fade-4 { --strength: 37% }
.fade-5 { --strength: 28% }

.flag { display: inline-flex; flex: none; font-size: 0.875rem; color: var(--muted-foreground) }
.flag.is-misread { color: var(--misread) }
.flag.is-losing_count { color: var(--losing-count) }

/* The parts that the side panels share. */
.panel {
  display: grid;
  grid-template-columns: minmax(0, 1fr);
  gap: 0.75rem;
  padding: 0.875rem 1rem;
  outline: 0;
}

.panel + .panel { border-top: 1px solid var(--border) }

.panel > header {
  display: flex;
  align-items: center;
  justify-content: space-between;
  gap: 0.5rem;
  min-height: 1.75rem;
}

.panel :is(h2, h3, p, ul) { margin: 0 }
.panel ul { padding: 0; list-style: none }

.panel > header h2 {
  color: var(--muted-foreground);
  font-size: 0.6875rem;
  letter-spacing: 0.08em;
  text-transform: uppercase;
}

:where(.panel) h3 { font-size: 0.875rem }
.hint { color: var(--muted-foreground) }

.chips { display: flex; flex-wrap: wrap; gap: 0.375rem }
.dot { flex: none; width: 0.5rem; height: 0.5rem; border-radius: 50%; background: var(--ink) }

.pill {
  display: inline-flex;
  align-items: center;
  gap: 0.4rem;
  padding: 0.25rem 0.7rem;
  border: 1px solid var(--border);
  border-radius: 1rem;
  background: var(--paper);
}

.pill:hover { border-color: var(--ink) }
.pill[aria-pressed="true"] { border-color: var(--ink); background: var(--wash) }

.entry {
  display: grid;
  grid-template-columns: minmax(0, 1fr);
  width: calc(100% + 1rem);
  margin-inline: -0.5rem;
  padding: 0.4rem 0.5rem;
  border-radius: var(--radius);
  text-align: start;
}

.entry:hover, .entry[aria-current="true"] { background: var(--desk) }
.entry .excerpt { overflow-wrap: anywhere; font: 1rem/1.4 var(--font-prose) }
.entry small { display: flex; align-items: center; gap: 0.3rem; color: var(--muted-foreground) }
