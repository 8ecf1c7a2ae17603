.headword { font-size: 1.15rem }

/* The counts are narrow, so that a wide screen has them in one row. */
.stats { grid-template-columns: repeat(auto-fit, minmax(7.5rem, 1fr)) }

/* The counts stay in line when a label wraps. */
.stats > div { display: flex; flex-direction: column; justify-content: space-between }

/* On a phone each row is a card, where the definition needs the whole width. */
.stack :global(td.wrap) { grid-column: 1 / -1 }

.wanted { display: grid; grid-template-columns: repeat(auto-fill, minmax(min(100%, 19rem), 1fr)); gap: 0.75rem; padding: 0; list-style: none }
.wanted li { display: flex; align-items: center; gap: 0.4rem; margin: 0; padding: 0.75rem 1rem }
.wanted li > div { flex: 1 }
.wanted h3 { margin: 0; font: 700 1.2rem var(--font-heading); overflow-wrap: anywhere }
