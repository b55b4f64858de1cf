.days { container-type: inline-size; display: grid; grid-template-columns: minmax(0, 1fr); gap: 0.5rem }
h3 { margin: 0; font-size: 1.05rem }
.scroller { overflow-x: auto }
.scroll-hint { color: var(--muted-foreground) }
@container (min-width: 48rem) { .scroll-hint { display: none } }

table { width: 100%; min-width: 48rem; margin: 0; table-layout: fixed; border-collapse: collapse }
.names { width: 7.75rem }
.period { border-left: 1px solid var(--border) }
.period:nth-of-type(even) { background: color-mix(in srgb, var(--muted) 70%, transparent) }

table :global(:is(th, td)) {
  height: 1.6rem;
  padding: 0;
  border: 0;
  font-size: 0.7rem;
  text-align: center;
  vertical-align: middle;
  white-space: nowrap;
}

thead th { font-weight: 400; color: var(--muted-foreground) }

table :global(th[scope="row"]) {
  position: sticky;
  z-index: 1;
  left: 0;
  font-size: 0.8rem;
  font-weight: 400;
  text-align: start;
  color: var(--foreground);
  background: var(--card);
}

th small { font-size: 0.7rem; font-weight: 400; color: var(--sensor) }
.day-chances { border-top: 1px solid var(--border) }

.period-chances b {
  display: block;
  margin: 2px;
  padding: 2px 0;
  border-radius: 4px;
  font-size: 0.8rem;
  color: var(--ink);
  background: var(--fill);
}

.mark {
  display: block;
  width: 0.8rem;
  height: 0.8rem;
  margin: auto;
  border-radius: 50%;
  color: var(--sensor, var(--foreground));
}

.counted { background: currentColor }
.shared { border: 2px solid }
.skipped { background: radial-gradient(circle, var(--muted-foreground) 1.5px, transparent 2px) }

@media print { table { min-width: 0 } }

@media (forced-colors: active) {
  .mark { forced-color-adjust: none; color: var(--sensor, CanvasText) }
  .skipped { --muted-foreground: CanvasText }
  .period-chances b { forced-color-adjust: none }
}
