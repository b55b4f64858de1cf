label { font-weight: 400 }
small { color: var(--muted-foreground) }
.refused { font-weight: 600; color: var(--blind) }
