.app { display: grid; height: 100dvh; background: var(--panel) }

main { padding: 1.25rem; overflow-y: auto; background: var(--desk) }
