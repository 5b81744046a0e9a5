.strip { display: flex; gap: 0.75rem; padding: 0.5rem 1rem; border-top: 1px solid var(--border) }

header {
  display: grid;
  flex: none;
  grid-template-columns: auto auto;
  place-content: center;
  justify-items: center;
}

h2 {
  grid-column: 1 / -1;
  margin: 0;
  color: var(--muted-foreground);
  font-size: 0.75rem;
  letter-spacing: normal;
}

.chart {
  display: flex;
  flex: 1;
  min-width: 0;
  max-height: 8.75rem;
  margin-block: auto;
  overflow: auto;
  scroll-padding-left: 6rem;
}

svg { flex: 1 }

.lanes {
  position: sticky;
  left: 0;
  flex: none;
  max-width: 6rem;
  margin: 0;
  padding: 0 0.5rem 0 0;
  background: var(--panel);
  list-style: none;
}

.lanes li {
  margin: 0;
  overflow: hidden;
  color: var(--ink);
  font-size: 0.6875rem;
  font-weight: 600;
  text-align: end;
  text-overflow: ellipsis;
  white-space: nowrap;
}

.lane { stroke: var(--border) }
.stay { fill: var(--wash); fill-opacity: 0.6 }
.stay.is-marked { stroke: var(--ink) }
.stay.is-in_doubt { fill-opacity: 0.15; stroke: var(--wash); stroke-width: 1.5; stroke-dasharray: 4 3 }

.stitch { stroke: var(--muted-foreground); stroke-width: 1.25; opacity: 0.7 }
.frayed { stroke-dasharray: 2 3 }

.bead { fill: var(--wash); stroke: var(--ink); stroke-width: 1.5; cursor: pointer }
.bead.is-misread { stroke: var(--misread); stroke-width: 3 }
.bead.is-losing_count { stroke: var(--losing-count); stroke-width: 3 }
.bead.current, .bead:hover { fill: var(--ink) }
.meant { fill: var(--panel); stroke: var(--misread); stroke-width: 1.5; stroke-dasharray: 2 2 }

@media (width < 40rem) {
  .strip { flex-direction: column; gap: 0.25rem }
  header { display: flex; align-items: center }
  h2 { flex: 1 }
  .chart { flex: none }
}
