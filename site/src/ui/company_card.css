.company { display: grid; gap: 0.625rem; overflow-wrap: anywhere }
.company li { margin: 0 }

.who { display: flex; align-items: baseline; gap: 0.4rem }
.who b { color: var(--ink); font-weight: 600 }
.whereabouts { flex: none; margin-inline-start: auto; font-size: 0.8125rem }
.away .dot { background: none; box-shadow: inset 0 0 0 1.5px var(--ink) }
.away .whereabouts { color: var(--muted-foreground); font-style: italic }

.cause { padding-inline-start: 0.9rem; color: var(--muted-foreground); font-size: 0.8125rem }
.cause i { font: italic 0.9375rem/1.35 var(--font-prose) }
