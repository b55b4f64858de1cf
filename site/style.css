@import "stet/look";

@palette { color: #1d3f73; gray: warm }

:root {
  --font-heading: "Iowan Old Style", "Palatino Linotype", Palatino, Georgia, "Liberation Serif", serif;
  --gutter: max(1rem, min(2.5vw, 2rem), 50vw - 44rem);
  --paper: light-dark(#f6f1e7, #0c111d);
  --card: light-dark(#fff, #151c2c);
  --muted: light-dark(#efece5, #202940);
  --secondary: var(--muted);
  --popover: var(--card);
  --border: light-dark(#e3dfd6, #2b354d);

  --covered: light-dark(#19795a, #4cc79b);
  --at-risk: light-dark(#955a05, #eeb044);
  --blind: light-dark(#bb3324, #f47d6c);

  --camera: light-dark(#2368b8, #74b0f5);
  --infrared: light-dark(#b23c86, #f08ac6);
  --radar: light-dark(#6246c9, #ad9bfa);
}

body { background: var(--paper) }
h2, h3 { font-family: var(--font-heading); letter-spacing: 0 }

/* Whatever has a verdict's class gets a --tone for text, and a --fill with an --ink to write on it. */
.covered { --tone: var(--covered); --fill: #1f8462; --ink: #fff }
.at_risk { --tone: var(--at-risk); --fill: #f0b342; --ink: #2b1d02 }
.blind { --tone: var(--blind); --fill: #cd3d2c; --ink: #fff }

/* And whatever has a sensor's class is drawn in its --sensor. */
.camera { --sensor: var(--camera) }
.infrared { --sensor: var(--infrared) }
.radar { --sensor: var(--radar) }

.desk {
  display: grid;
  grid-template-columns: 21rem minmax(0, 1fr);
  gap: 2rem;
  align-items: start;
  padding: 1.5rem var(--gutter) 3rem;
}

main { display: grid; grid-template-columns: minmax(0, 1fr); gap: 1rem; padding: 0 }

main > section {
  display: grid;
  grid-template-columns: minmax(0, 1fr);
  gap: 0.75rem;
  padding: 1.25rem clamp(0.75rem, 2vw, 1.5rem);
  border: 1px solid var(--border);
  border-radius: calc(var(--radius) + 4px);
  background: var(--card);
}

main table :is(tr, th) { --row-background: var(--card); --background: var(--card) }

/* Tighter cells let the tables fit beside the questions on a small laptop. */
@media (min-width: 48rem) {
  :is(#orders, #fleet) :is(th, td):not(:first-child) { padding-inline: 0.25rem }
}

main hgroup h2 { margin: 0; font-size: 1.3rem }
main hgroup p { margin: 0.15rem 0 0; font-size: 0.85rem; color: var(--muted-foreground) }

.two-lines { display: inline-grid; vertical-align: middle; line-height: 1.3 }
.two-lines small { font-size: 0.75rem; font-weight: 400; color: var(--muted-foreground) }

.legend {
  display: flex;
  flex-wrap: wrap;
  gap: 0.25rem 1.25rem;
  margin: 0;
  padding: 0;
  font-size: 0.75rem;
  list-style: none;
  color: var(--muted-foreground);
}

.legend li { display: flex; gap: 0.4rem; align-items: center; margin: 0 }
.legend i { flex: none; width: 0.8rem; height: 0.8rem }

/* Beside the advice, the questions stay in view. */
@media screen and (min-width: 70.01rem) {
  .asking {
    position: sticky;
    top: 0;
    max-height: 100dvh;
    margin: -1rem -0.75rem;
    padding: 1rem 0.75rem;
    overflow-y: auto;
    scrollbar-width: thin;
  }
}

@media (max-width: 70rem) {
  .desk { grid-template-columns: minmax(0, 1fr) }

  /* Whatever is scrolled into view stops clear of the bar with the total. */
  html { scroll-padding-bottom: 6rem }
}

@media print {
  * { print-color-adjust: exact }
  body { background: none }
  .asking, .screen-only { display: none !important }
  .desk { display: block; padding: 0 }
  main > section { padding: 0.5rem 0; border: 0; background: none; break-inside: avoid }

  /* A data table reaches a little past its section, where paper has no room for it. */
  :is(#orders, #fleet) > :has(table) { margin-inline: 0; padding-inline: 0 }
}
