.top-bar {
  display: flex;
  align-items: center;
  gap: 0.25rem;
  padding: 0.5rem 1rem;
  border-bottom: 1px solid var(--border);
}

h1 {
  flex: none;
  width: 16rem;
  margin: 0;
  font: 600 1.3rem var(--font-prose);
  letter-spacing: normal;
}

h1 span { padding: 0.05em 0.12em; border-radius: 3px; background: var(--wash) }

.title {
  flex: 1;
  width: 0;
  min-width: 0;
  border-color: transparent;
  box-shadow: none;
  background: none;
  font: italic 1.1875rem var(--font-prose);
  text-overflow: ellipsis;
}

.title:hover { border-color: var(--border) }

.quiet { flex: none; padding: 0.375rem 0.5rem }

@media (width < 52rem) {
  .top-bar { flex-wrap: wrap; gap: 0 0.125rem; padding: 0.375rem 0.5rem 0.25rem }

  /* These two fill the first row, so the title keeps its room in the second. */
  h1 { order: -1; width: calc(100% - 6.625rem); padding-left: 0.5rem; font-size: 0.9375rem }
  .quiet { order: -1; justify-content: end; width: 6.5rem; padding-block: 0.25rem }
}
