.masthead { display: grid; justify-items: center; gap: 0.75rem; padding-top: 1.5rem; text-align: center }
.masthead > * { margin: 0 }
.masthead h1 { font-size: clamp(1.9rem, 5vw, 2.9rem) }
.masthead input { width: min(100%, 32rem); height: 3rem; margin-block: 0.75rem 0.25rem; border-radius: 1.5rem; font-size: 1.1rem }

.alphabet { display: flex; flex-wrap: wrap; justify-content: center; gap: 0.15rem }
.alphabet button { font: 600 1rem var(--font-heading) }
.alphabet [aria-pressed=true] { background: var(--primary); color: var(--primary-foreground) }

/* Entries run down one column and then the next, as in a printed dictionary. */
.entries { columns: 18rem; column-gap: 3rem; column-rule: 1px solid var(--border) }
.entries:not(:empty) { padding-top: 1.75rem; border-top: 3px double var(--border) }
.entries article { break-inside: avoid; padding-bottom: 1.4rem }
.entries h2 { margin: 0 0 0.15rem }
