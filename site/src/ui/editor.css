.sheet {
  --margin: 7.75rem;
  display: grid;
  box-sizing: border-box;
  max-width: 50rem;
  min-height: 100%;
  margin: 0 auto;
  padding: 2rem 2rem 5rem var(--margin);
  border-radius: 3px;
  background: var(--paper);
  box-shadow: 0 1px 2px #0002, 0 8px 28px #0001;
}

.prose { position: relative; min-width: 0; font: 1.125rem/1.75 var(--font-prose) }

/* The two layers have to wrap alike, so nothing in the tinted one may change a letter's width. */
.tinted, textarea {
  font: inherit;
  font-kerning: none;
  font-variant-ligatures: none;
  letter-spacing: normal;
  white-space: pre-wrap;
  overflow-wrap: break-word;
  text-wrap: wrap;
}

textarea {
  position: absolute;
  inset: 0;
  width: 100%;
  height: 100%;
  max-height: none;
  padding: 0;
  border: 0;
  border-radius: 0;
  outline: 0;
  box-shadow: none;
  overflow: hidden;
  resize: none;
  field-sizing: fixed;
  background: none;
  color: transparent;
  caret-color: var(--foreground);
}

textarea::selection { background: #6b8cd950 }

.paragraph { position: relative; min-height: 1lh }
.scene-break { color: var(--muted-foreground) }

.scene-break::before {
  content: "";
  position: absolute;
  top: 0.5lh;
  right: calc(100% + 1rem);
  left: calc(-1 * var(--margin));
  border-top: 1px solid var(--border);
}

.quote {
  padding-block: 0.14em;
  border-radius: 3px;
  background: color-mix(in oklab, var(--wash) var(--strength), transparent);
  box-decoration-break: clone;
  text-underline-offset: 0.3em;
  text-decoration-skip-ink: none;
}

.quote.current { box-shadow: 0 0 0 1.5px var(--ink) }
.quote.dimmed { background: none; color: var(--muted-foreground) }
.quote.is-unclear, .quote.is-left_open { background: var(--hatching) }
.quote.is-unclear { text-decoration: underline dashed var(--muted-foreground) 1.5px }
.quote.is-misread { text-decoration: underline wavy var(--misread) 1.5px }
.quote.is-losing_count { text-decoration: underline dotted var(--losing-count) 2.5px }

.cue {
  position: absolute;
  top: 0;
  right: calc(100% + 1rem);
  display: flex;
  align-items: center;
  gap: 0.3rem;
  max-width: calc(var(--margin) - 1.25rem);
  height: 1.75em;
  color: var(--ink);
}

.scene-break .cue { padding-left: 0.25rem; background: var(--paper) }

.cue > span:last-child {
  overflow: hidden;
  font: 600 0.6875rem var(--font-sans);
  letter-spacing: 0.07em;
  text-overflow: ellipsis;
  text-transform: uppercase;
  white-space: nowrap;
}

@media (width < 40rem) {
  .sheet { --margin: 4.5rem; padding: 1rem 0.75rem 3rem var(--margin) }
  .prose { font-size: 1rem }
  .cue { right: calc(100% + 0.5rem); gap: 0.125rem; max-width: 3.875rem }
  .cue > span:last-child { letter-spacing: normal; text-transform: none }
}
