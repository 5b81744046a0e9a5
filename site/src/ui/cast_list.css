.cast li { display: flex; align-items: center; margin-inline: -0.5rem }

.member {
  display: flex;
  flex: 1;
  align-items: center;
  gap: 0.6rem;
  min-width: 0;
  padding: 0.3rem 0.5rem;
  border-radius: var(--radius);
  text-align: start;
}

.member:hover, .member[aria-pressed="true"] { background: var(--desk) }
.member .initials { background: var(--wash); color: var(--ink) }
.name { flex: 1; overflow: hidden; font-weight: 600; text-overflow: ellipsis; white-space: nowrap }
small { color: var(--muted-foreground); white-space: nowrap }

.add { display: grid; grid-template-columns: minmax(0, 1fr) 4.75rem auto; gap: 0.25rem }
