.workspace { display: grid; grid-template: minmax(0, 1fr) 44% / minmax(0, 1fr) }
.three-columns { grid-template: minmax(0, 1fr) / 16.5rem minmax(0, 1fr) 19.5rem }

main { display: grid; grid-template: minmax(0, 1fr) auto / minmax(0, 1fr) }
.three-columns main { border-inline: 1px solid var(--border) }
aside { display: flex; flex-direction: column; overflow-y: auto }

.desk {
  padding: 1rem;
  border-radius: 0;
  overflow-y: auto;
  background: var(--desk);
  scroll-padding-block: 4rem;
}

.desk.dropping { outline: 2px dashed var(--primary); outline-offset: -0.5rem }

.drawer {
  display: grid;
  grid-template: auto minmax(0, 1fr) / minmax(0, 1fr);
  border-top: 1px solid var(--border);
}

.drawer :global([role="tablist"]) { padding-inline: 1rem }
.pane { margin: 0; padding: 0; overflow-y: auto }

@media (width < 40rem) {
  .desk { padding: 0 }
}
