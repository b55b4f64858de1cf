.typed-field { display: grid; gap: 0.5rem }
label { font-weight: 400 }
small { color: var(--muted-foreground) }
.refused { font-weight: 600; color: var(--blind) }

/* Tabbing to a refused entry brings its note into view too. */
input[aria-invalid="true"] { scroll-margin-bottom: 4.5rem }

/* A high-contrast theme takes the red away. */
@media (forced-colors: active) { input[aria-invalid="true"] { border: 2px dashed } }
