.legend { gap: 0.4rem; margin-top: auto; color: var(--muted-foreground); font-size: 0.8125rem }
.legend li { display: flex; align-items: center; gap: 0.4rem; margin: 0 }
b { font-weight: 600 }

.sample {
  border-radius: 3px;
  background: color-mix(in oklab, var(--wash) var(--strength), transparent);
  color: var(--foreground);
}

.guide { width: 34rem }
.guide i { font: 1rem var(--font-prose) }
