figure { position: relative; margin: 0 }
svg { display: block; width: 100%; height: auto; cursor: pointer }
path { stroke: var(--shade); stroke-width: 1.3; stroke-linecap: round }

.shade-0 { --shade: #e3a537 }
.shade-1 { --shade: #d3b574 }
.shade-2 { --shade: #a9b3a8 }
.shade-3 { --shade: #7896b5 }
.shade-4 { --shade: #45699c }

.pin { fill: var(--card); stroke: var(--foreground); stroke-width: 0.4 }
.pin:hover { fill: var(--foreground) }
.chosen { fill: var(--blind); stroke: var(--card); stroke-width: 0.9; pointer-events: none }

/* The key sits in the Atlantic. */
figcaption {
  position: absolute;
  bottom: 8%;
  left: 0;
  display: grid;
  font-size: 0.72rem;
  color: var(--muted-foreground);
  pointer-events: none;
}

i { display: inline-block; width: 0.55rem; height: 0.55rem; margin-right: 0.3rem; border-radius: 50%; background: var(--shade) }

@media (forced-colors: active) { i { forced-color-adjust: none; border: 1px solid CanvasText } }
