.verdict { display: grid; gap: 0.25rem; overflow-wrap: anywhere }
.verdict h3 { color: var(--ink); font: 600 1.25rem var(--font-prose) }
.reason { color: var(--muted-foreground) }

blockquote {
  max-height: 9rem;
  margin: 0 0 0.625rem;
  padding: 0.625rem 0.875rem;
  border: 0;
  border-radius: var(--radius);
  overflow-y: auto;
  overflow-wrap: anywhere;
  background: var(--wash);
  color: var(--foreground);
  font: 1.0625rem/1.45 var(--font-prose);
}

.part { display: grid; gap: 0.5rem; padding-top: 0.875rem; border-top: 1px solid var(--border) }
.outcome { display: flex; align-items: center; gap: 0.4rem }

.suggestion {
  display: block;
  padding: 0.5rem 0.75rem;
  border: 1px solid var(--border);
  border-radius: var(--radius);
  overflow-wrap: anywhere;
  background: var(--paper);
  font: 1rem/1.45 var(--font-prose);
  text-align: start;
}

.suggestion:hover { border-color: var(--ink) }
ins { border-radius: 3px; background: var(--wash); color: inherit; text-decoration: none }
del { color: var(--misread); text-decoration: line-through }
