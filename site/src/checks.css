/* Each mark has its own underline as well as its own color, for those who can't tell the colors apart. */
.marked { line-height: 1.85 }
.mark { padding: 0.08em 0.18em; border-radius: 3px 3px 0 0; border-bottom: 2px solid var(--mark); background: color-mix(in srgb, var(--mark) 15%, transparent) }
.mark-basic { --mark: var(--border); padding-inline: 0; background: none }
.mark-accepted { --mark: light-dark(#1d8049, #5ccb8b); border-bottom: 3px double var(--mark) }
.mark-pending { --mark: light-dark(#b87a00, #f0b93f); border-bottom-style: dashed }
.mark-unknown { --mark: light-dark(#c8322b, #ff8078); border-bottom-style: dotted }
.legend { display: flex; flex-wrap: wrap; gap: 0.75rem; font-size: 0.8rem }

.findings { display: grid; gap: 0.75rem; padding: 0; list-style: none }
.findings li { display: grid; grid-template-columns: auto minmax(0, 1fr); gap: 0.6rem; margin: 0 }
.findings :global(svg) { margin-top: 0.15rem }
.circle { margin-top: 0.3rem; font: 1.2rem/1.5 var(--font-heading); color: var(--muted-foreground) }
.circle a { color: var(--foreground); text-decoration: none }
.circle a:hover { text-decoration: underline }
.circle .repeated { font-weight: 700; color: light-dark(#b3261e, #ff8078) }
