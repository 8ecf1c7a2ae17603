.changes { display: grid; grid-template-columns: auto minmax(0, 1fr); gap: 0.5rem 1.5rem; align-items: baseline }
dt { color: var(--muted-foreground) }
dt, dd, p { margin: 0; overflow-wrap: anywhere }
ins { background: color-mix(in srgb, light-dark(#1d8049, #5ccb8b) 22%, transparent) }
del { background: color-mix(in srgb, light-dark(#c8322b, #ff8078) 22%, transparent) }
