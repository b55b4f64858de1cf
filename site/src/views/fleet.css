label { display: inline-flex; gap: 0.5rem; align-items: center }
.sensor { color: var(--sensor) }
.alone { display: inline-grid; grid-template-columns: 2.75rem minmax(2.4rem, auto); gap: 0.25rem; align-items: center }
.meter { height: 0.4rem; overflow: hidden; border-radius: 1rem; background: var(--border) }
.meter i { display: block; height: 100%; background: var(--sensor) }

@media (forced-colors: active) {
  .meter { outline: 1px solid }
  .meter i { forced-color-adjust: none }
}
