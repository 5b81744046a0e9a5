.app {
  display: grid;
  grid-template:
    "bar bar bar" auto
    "lists sheet details" minmax(0, 1fr)
    / 16.5rem minmax(0, 1fr) 19.5rem;
  height: 100dvh;
  background: var(--panel);
}

main { grid-area: sheet; padding: 1rem; overflow-y: auto; background: var(--desk) }
aside { overflow-y: auto }
.lists { grid-area: lists; border-right: 1px solid var(--border) }
.details { grid-area: details; border-left: 1px solid var(--border) }
