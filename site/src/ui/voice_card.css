.panel h2.name {
  flex: 1;
  overflow-wrap: anywhere;
  color: var(--ink);
  font: 600 1.5rem var(--font-prose);
  letter-spacing: normal;
  text-transform: none;
}

.figures {
  display: flex;
  justify-content: space-between;
  margin: 0;
  padding: 0.625rem 0.875rem;
  border-radius: var(--radius);
  background: var(--wash);
}

.figures div { display: block }
dt { color: var(--foreground); font-size: 0.75rem }
dd { margin: 0; font: 600 1.375rem var(--font-prose) }

.favorites button { font: 1rem var(--font-prose) }
.favorites small { color: var(--ink); font: 600 0.75rem var(--font-sans) }
