.field { display: grid; gap: 0.375rem }
.remove { margin-inline-end: auto }

.swatch { width: 1.875rem; height: 1.875rem; border-radius: 50%; background: var(--wash) }
.swatch[aria-pressed="true"] { box-shadow: inset 0 0 0 2.5px var(--ink) }
