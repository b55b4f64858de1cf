.masthead {
  position: relative;
  isolation: isolate;
  overflow: hidden;
  padding: 1.5rem var(--gutter) 1.25rem;
  color: #f4efe4;
  background: linear-gradient(110deg, #0b1329, #14264a 70%, #1b3a63);
}

h1 { margin: 0.1rem 0 0.25rem; font-size: clamp(1.8rem, 4vw, 2.5rem); color: inherit }
hgroup p { margin: 0; color: #c3cde2 }

hgroup .agency {
  display: flex;
  gap: 0.5rem;
  align-items: center;
  font-size: 0.75rem;
  font-weight: 600;
  letter-spacing: 0.12em;
  text-transform: uppercase;
  color: #f2b84b;
}

.examples {
  display: grid;
  grid-template-columns: repeat(6, minmax(10.5rem, 1fr));
  gap: 0.5rem;
  margin: 1rem -4px 0;
  padding: 4px;
  overflow-x: auto;
}

button {
  display: flex;
  gap: 0.6rem;
  align-items: center;
  padding: 0.55rem 0.75rem;
  border: 1px solid #ffffff2b;
  border-radius: var(--radius);
  font-size: 0.85rem;
  line-height: 1.25;
  justify-content: start;
  text-align: start;
  color: inherit;
  background: #0b1329b8;
}

button:hover { border-color: #f2b84b }
button:focus-visible { outline-color: #f2b84b }
button[aria-pressed="true"] { border-color: #f2b84b; color: #1c1607; background: #f2b84b }
button :global(svg) { flex: none; width: 1.3rem; height: 1.3rem }
button small { display: block; font-size: 0.72rem; color: inherit; opacity: 0.75 }

.orbits { position: absolute; z-index: -1; top: 0; right: 0; height: 100% }
.earth { fill: #1f5683; stroke: #7fc4ee55; stroke-width: 8 }
.orbit { transform-origin: 520px 330px; animation: orbit linear infinite; fill: #f2b84b }
.orbit circle { fill: none; stroke: #ffffff24 }
.orbit .panel { fill: #8fc1ec }

@keyframes orbit { to { transform: rotate(1turn) } }
@media (prefers-reduced-motion: reduce) { .orbit { animation: none } }
@media (max-width: 70rem) { .orbits { opacity: 0.35 } }
@media screen { .caveat { display: none } }

/* On paper it's just a title. */
@media print {
  .masthead { padding: 0 0 0.5rem; color: var(--foreground); background: none }
  h1 { font-size: 1.8rem }
  hgroup p, hgroup .agency { color: inherit }
  .orbits { display: none }
}
