.chart { --bars: 8.5rem; --top: 0.4rem; position: relative; padding-left: 2.1rem }

.chart :global([role="tablist"]) {
  display: grid;
  grid-template-columns: repeat(12, minmax(0, 1fr));
  gap: 0;
  overflow: visible;
  border: 0;
  box-shadow: none;
}

.chart :global([role="tab"]) {
  display: flex;
  align-items: start;
  height: auto;
  min-width: 0;
  margin: 0;
  padding: var(--top) clamp(3px, 0.4vw, 6px);
  border: 0;
  border-radius: 6px;
  opacity: 1;
  box-shadow: none;
}

.chart :global([role="tab"][aria-selected="true"]) {
  background: var(--muted);
  box-shadow: inset 0 0 0 1.5px var(--foreground);
}

/* The line that the bars should reach. A second row of months has its own. */
.aim, .second-aim {
  --drop: calc(var(--top) + var(--bars) * (100 - var(--height)) / 100);
  position: absolute;
  z-index: 1;
  inset: var(--drop) 0 auto;
  display: flex;
  gap: 0.3rem;
  align-items: center;
  font-size: 0.75rem;
  font-weight: 600;
  translate: 0 -50%;
  pointer-events: none;
}

.aim::after, .second-aim::after {
  content: "";
  flex: 1;
  border-top: 1.5px dashed var(--foreground);
  opacity: 0.65;
}

.second-aim { display: none }

.column { display: grid; flex: 1; min-width: 0; text-align: center; line-height: 1.3 }

.bars {
  display: flex;
  gap: clamp(0px, 0.12vw, 2px);
  align-items: end;
  height: var(--bars);
  margin-bottom: 0.3rem;
  border-bottom: 1px solid var(--muted-foreground);
}

.unchosen {
  border-color: var(--border);
  background: repeating-linear-gradient(135deg, var(--border) 0 1px, transparent 1px 7px);
}

.bar { flex: 1; min-height: 2px; border-radius: 2px 2px 0 0; background: var(--fill); transition: height 0.25s }

.name { font-size: 0.8rem; color: var(--foreground) }
.unchosen + .name { font-weight: 400; color: var(--muted-foreground) }
.weakest { font-size: 0.85rem; font-weight: 700; color: var(--tone) }
.verdict { font-size: 0.68rem; white-space: normal; color: var(--tone) }
.legend i { border-radius: 2px; background: var(--fill) }

.bar.missed, .legend .missed {
  background: none;
  box-shadow: inset 0 0 0 1.5px var(--fill, var(--foreground));
}

@media (max-width: 40rem), screen and (max-width: 42rem) {
  .chart { padding-left: 1.9rem }
  .name, .weakest { font-size: 0.75rem }
  .bar.missed { box-shadow: inset 0 0 0 1px var(--fill) }

  /* There's no room for the verdict, but a screen reader still gets it. */
  .verdict { position: absolute; width: 1px; height: 1px; overflow: hidden; clip-path: inset(50%) }
}

/* A phone has room for six months in a row. */
@media (max-width: 36rem) {
  .chart { --bars: 6rem; margin-inline: -0.25rem -0.5rem }
  .chart :global([role="tablist"]) { grid-template: 1fr 1fr / repeat(6, minmax(0, 1fr)) }
  .second-aim { display: flex; top: calc(50% + var(--drop)) }
}

/* A high-contrast theme would paint these over. The tones stand out from a light or a dark one, and
   stripes tell them apart for those who can't go by color. */
@media (forced-colors: active) {
  .unchosen, .bar, .legend i { forced-color-adjust: none }
  .unchosen { border-color: GrayText }
  .bar, .legend i { --fill: var(--tone, CanvasText) }

  .bar.at_risk:not(.missed), .legend .at_risk i {
    background: repeating-linear-gradient(45deg, var(--fill) 0 4px, Canvas 4px 6px);
  }

  .bar.blind:not(.missed), .legend .blind i {
    background: repeating-linear-gradient(0deg, var(--fill) 0 3px, Canvas 3px 4px);
  }
}
