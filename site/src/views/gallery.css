ul {
  display: grid;
  grid-template-columns: repeat(9, minmax(0, 1fr));
  gap: 0.75rem 0.5rem;
  margin: 0;
  padding: 0;
  list-style: none;
}

li { display: grid; grid-template-columns: minmax(0, 1fr); align-content: start; margin: 0; font-size: 0.85rem; line-height: 1.3 }
svg { width: 100%; height: auto; aspect-ratio: 1; margin-bottom: 0.35rem; border-radius: 6px }
small { font-size: 0.72rem; color: var(--muted-foreground) }
li:not(.usable) b { font-weight: 400; color: var(--muted-foreground) }
li:not(.usable) small { color: var(--blind) }

@media screen and (max-width: 40rem) {
  ul { grid-template-columns: repeat(3, minmax(0, 1fr)) }
}
