.draw { display: flex; flex-wrap: wrap; gap: 0.4rem 0.75rem; align-items: center }
p { margin: 0; font-size: 0.85rem }

.sky { display: grid; place-items: center; font-size: 0.95rem }
.sky-clear { color: var(--at-risk) }
.sky-haze { color: var(--infrared) }
.sky-cloud { color: var(--muted-foreground); opacity: 0.6 }
.outcomes td { font-weight: 700; color: var(--tone) }
