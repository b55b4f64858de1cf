.tiled { display: inline-flex; vertical-align: middle; gap: 0.75rem; align-items: center }
.tiling { width: 4.5rem; height: 2.6rem; overflow: visible }
.scenes { fill: var(--sensor); opacity: 0.1 }
.area { fill: var(--sensor); opacity: 0.55 }
path { fill: none; stroke: var(--sensor); vector-effect: non-scaling-stroke }
path.dense { stroke-width: 0.25 }

.sums { margin-left: auto; color: var(--muted-foreground); font-variant-numeric: tabular-nums }
.sums p { display: flex; gap: 0.75rem; justify-content: space-between; align-items: baseline; margin: 0 }
.sums :is(span, strong) { color: var(--foreground) }
.total strong { font-size: 1.2rem }
