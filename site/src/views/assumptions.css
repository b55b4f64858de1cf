dl {
  display: grid;
  grid-template-columns: repeat(auto-fit, minmax(min(22rem, 100%), 1fr));
  gap: 0.75rem 2rem;
  margin: 0;
  font-size: 0.85rem;
}

dl div { display: block }
dt { margin: 0; font-weight: 600; color: var(--foreground) }
dd { margin: 0; color: var(--muted-foreground) }
