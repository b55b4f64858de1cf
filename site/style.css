@import "stet/look";

@palette { color: #1d3f73; gray: warm }

:root {
  --font-heading: "Iowan Old Style", "Palatino Linotype", Palatino, Georgia, "Liberation Serif", serif;
  --gutter: max(1rem, min(2.5vw, 2rem), 50vw - 44rem);
  --paper: light-dark(#f6f1e7, #0e1320);

  --covered: light-dark(#19795a, #4cc79b);
  --at-risk: light-dark(#a86608, #eeb044);
  --blind: light-dark(#bb3324, #f47d6c);
}

body { background: var(--paper) }
h2, h3 { font-family: var(--font-heading); letter-spacing: 0 }

/* Whatever has a verdict's class is drawn in its --tone. */
.covered { --tone: var(--covered) }
.at_risk { --tone: var(--at-risk) }
.blind { --tone: var(--blind) }

.desk {
  display: grid;
  grid-template-columns: 21rem minmax(0, 1fr);
  gap: 2rem;
  align-items: start;
  padding: 1.5rem var(--gutter) 3rem;
}

main { display: grid; grid-template-columns: minmax(0, 1fr); gap: 1rem; padding: 0 }

main > section {
  display: grid;
  grid-template-columns: minmax(0, 1fr);
  gap: 0.75rem;
  padding: 1.25rem clamp(0.75rem, 2vw, 1.5rem);
  border: 1px solid var(--border);
  border-radius: calc(var(--radius) + 4px);
  background: var(--card);
}

@media (max-width: 60rem) {
  .desk { grid-template-columns: minmax(0, 1fr) }
}
