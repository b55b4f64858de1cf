header { display: flex; flex-wrap: wrap; gap: 0.5rem 1.5rem; align-items: start; margin: 0 }
.requirement { flex: 1 1 22rem; margin: 0; color: var(--muted-foreground) }
.headline { margin: 0; font-size: clamp(1.35rem, 2.4vw, 1.75rem); line-height: 1.2 }
.budget { margin: 0; padding-inline-start: 0.75rem; border-inline-start: 3px solid var(--fill, var(--border)) }

.figures {
  display: grid;
  grid-template-columns: repeat(auto-fit, minmax(min(9rem, 100%), 1fr));
  gap: 0.75rem 1.5rem;
  margin: 0.25rem 0 0;
}

.figures div { display: block; padding-top: 0.6rem; border-top: 2px solid var(--foreground) }
dt, dd { margin: 0; font-size: 0.8rem; color: var(--muted-foreground) }
dt { font-weight: 600 }
dd.figure { font-size: 1.6rem; font-weight: 700; line-height: 1.25; color: var(--foreground) }
dd.toned { color: var(--tone) }
@media (max-width: 34rem) { #blind { grid-column: 1 / -1 } }
dd.toned::first-letter { text-transform: uppercase }
