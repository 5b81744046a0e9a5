.company { display: grid; gap: 0.625rem; overflow-wrap: anywhere }
.company li { margin: 0 }

.who { display: flex; align-items: baseline; gap: 0.4rem }
.who b { color: var(--ink); font-weight: 600 }
.whereabouts { flex: none; margin-inline-start: auto; font-size: 0.8125rem }
.away .dot { background: none; box-shadow: inset 0 0 0 1.5px var(--ink) }
.away .whereabouts { color: var(--muted-foreground); font-style: italic }

.cause { padding-inline-start: 0.9rem; color: var(--muted-foreground); font-size: 0.8125rem }
.cause i { font: italic 0.9375rem/1.35 var(--font-prose) }

.corrections { display: grid; gap: 0.25rem }
.company + .corrections { padding-top: 0.875rem; border-top: 1px solid var(--border) }

.correction {
  display: grid;
  grid-template-columns: minmax(0, 1fr) 10.75rem;
  align-items: center;
  gap: 0.5rem;
  font-weight: 400;
}

.correction span { display: flex; align-items: center; gap: 0.25rem; overflow-wrap: anywhere }
.correction select { color: var(--muted-foreground); font-size: 0.8125rem }

/* What the novelist has marked is in solid ink, and what the page has worked out never is. */
.own-mark {
  display: inline-flex;
  align-items: center;
  gap: 0.3rem;
  padding: 0.0625rem 0.5rem;
  border-radius: 1rem;
  background: var(--foreground);
  color: var(--paper);
}

.marked select { border-color: var(--foreground); box-shadow: 0 0 0 1px var(--foreground); color: inherit }
