.app {
  display: grid;
  grid-template:
    "bar bar bar" auto
    "lists sheet details" minmax(0, 1fr)
    / 16.5rem minmax(0, 1fr) 19.5rem;
  height: 100dvh;
  background: var(--panel);
}

main { display: grid; grid-area: sheet; grid-template: minmax(0, 1fr) auto / minmax(0, 1fr) }
.desk { display: block; padding: 1rem; border: 0; border-radius: 0; overflow-y: auto; background: var(--desk) }
aside { display: flex; flex-direction: column; overflow-y: auto }
.lists { grid-area: lists; border-right: 1px solid var(--border) }
.details { grid-area: details; border-left: 1px solid var(--border) }
