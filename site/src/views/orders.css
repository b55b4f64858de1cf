.tiled { display: inline-flex; vertical-align: middle; gap: 0.75rem; align-items: center }
.tiling { width: 4.5rem; height: 2.6rem; overflow: visible }
.scenes { fill: var(--sensor); opacity: 0.1 }
.area { fill: var(--sensor); opacity: 0.55 }
path { fill: none; stroke: var(--sensor); vector-effect: non-scaling-stroke }
path.dense { stroke-width: 0.25 }

.total { margin: 0 0 0 auto; color: var(--muted-foreground) }
.total strong { margin-left: 0.5rem; font-size: 1.2rem; color: var(--foreground) }
