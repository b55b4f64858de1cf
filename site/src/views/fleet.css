label { display: inline-flex; gap: 0.5rem; align-items: center }
.sensor { color: var(--sensor) }
.alone { display: inline-grid; grid-template-columns: 2.75rem minmax(2.4rem, auto); gap: 0.25rem; align-items: center }
.meter { height: 0.4rem; overflow: hidden; border-radius: 1rem; background: var(--border) }
.meter i { display: block; height: 100%; background: var(--sensor) }
