@import "stet/look";

@palette { color: #7a4a32; gray: warm; buttons: ink }

:root {
  --font-prose: "Iowan Old Style", Charter, "Palatino Linotype", Georgia, "Liberation Serif", serif;
  --paper: light-dark(#fffdf8, #23201d);
  --panel: light-dark(#f8f4ec, #1b1917);
  --desk: light-dark(#ebe4d7, #121110);
  --misread: light-dark(#bb2218, #ff8d80);
  --losing-count: light-dark(#9a5a00, #efb04f);
  --hatching: repeating-linear-gradient(135deg, #8884 0 1.5px, #8881 1.5px 6px);
}

/* A tint is a hue. Its wash goes behind text, and its ink is for names and dots. */
[class*="tint-"] {
  --wash: light-dark(oklch(0.89 0.075 var(--hue)), oklch(0.42 0.08 var(--hue)));
  --ink: light-dark(oklch(0.47 0.13 var(--hue)), oklch(0.84 0.11 var(--hue)));
}

.tint-rose { --hue: 10 }
.tint-sky { --hue: 240 }
.tint-amber { --hue: 88 }
.tint-fern { --hue: 150 }
.tint-violet { --hue: 303 }
.tint-teal { --hue: 192 }
.tint-clay { --hue: 50 }
.tint-olive { --hue: 118 }
.tint-orchid { --hue: 335 }
.tint-indigo { --hue: 272 }
.tint-none { --wash: light-dark(#e6e1d8, #3b3733); --ink: var(--muted-foreground) }

/* A tint thins with each turn that the reader has had to count. */
.fade-0 { --strength: 100% }
.fade-1 { --strength: 78% }
.fade-2 { --strength: 62% }
.fade-3 { --strength: 48% }
.fade-4 { --strength: 37% }
.fade-5 { --strength: 28% }

.flag { display: inline-flex; flex: none; font-size: 0.875rem; color: var(--muted-foreground) }
.flag.is-misread { color: var(--misread) }
.flag.is-losing_count { color: var(--losing-count) }
