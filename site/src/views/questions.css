.questions { display: grid; gap: 1.1rem; align-content: start; font-size: 0.875rem }
.step { display: grid; gap: 0.5rem; align-content: start; min-width: 0 }

h2 { display: flex; gap: 0.5rem; align-items: center; margin: 0; font-size: 1.1rem }

h2 span {
  display: grid;
  place-items: center;
  width: 1.35rem;
  height: 1.35rem;
  border-radius: 50%;
  font: 600 0.75rem var(--font-sans);
  color: var(--background);
  background: var(--foreground);
}

.subject { margin: 0 }
input[type="range"], select { width: 100%; margin: 0 }
input:invalid { border-color: var(--blind); outline-color: var(--blind) }
label { font-weight: 400 }
small { color: var(--muted-foreground) }

.segmented { display: flex; width: 100%; background: var(--border) }
.segmented button { flex: 1; padding-inline: 0.25rem; white-space: nowrap }
.segmented button[aria-pressed="true"] { color: var(--primary-foreground); background: var(--primary) }

.area { display: grid; grid-template-columns: minmax(0, 1fr) 6.25rem; gap: 1.25rem; align-items: center }
.sides { display: grid; gap: 0.5rem }
.sides input { width: 100%; min-width: 0 }
.sides:has(:invalid) small { font-weight: 600; color: var(--blind) }

.months { display: grid; grid-template-columns: repeat(6, 1fr); gap: 0.25rem }

.months button {
  display: grid;
  justify-items: center;
  padding: 0.3rem 0;
  border: 1px solid var(--border);
  border-radius: calc(var(--radius) - 2px);
  font-weight: 600;
  line-height: 1.2;
  background: var(--card);
}

.months small { font-size: 0.7rem; font-weight: 400; color: inherit; opacity: 0.8 }

.months button[aria-pressed="true"] {
  border-color: var(--primary);
  color: var(--primary-foreground);
  background: var(--primary);
}

.row .link { font-size: 0.8rem }

@media (max-width: 70rem) {
  .questions { display: block; columns: 19rem; column-gap: 2rem }
  .step { padding-bottom: 1.1rem; break-inside: avoid }
}
