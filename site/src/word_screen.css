section { margin-top: 0.5rem; padding-top: 1.5rem; border-top: 3px double var(--border) }
aside > :is(button, .button) { width: 100% }

/* Each rung has its label, then a dot on a line that runs down to the basic words. */
.ladder { padding: 0; list-style: none }
.ladder > li { position: relative; display: grid; grid-template-columns: 5.5rem minmax(0, 1fr); gap: 2.25rem; padding-bottom: 1.5rem }
.ladder > li::before, .ladder > li::after { content: ""; position: absolute; top: 0.45rem; inset-inline-start: 6.5rem; translate: -50% }
.ladder > li:not(.ground)::before { width: 2px; height: 100%; background: var(--border) }
.ladder > li::after { width: 0.8rem; height: 0.8rem; border: 2px solid var(--primary-text); border-radius: 50%; background: var(--background) }
.ladder > .ground::after { background: var(--primary-text) }
.ladder h3 { font: 500 0.8rem/1.7rem var(--font-sans); color: var(--muted-foreground); text-align: end }
.ladder .stack { --gap: 0.6rem }
.ladder .headword { font-size: 1.15rem }

.word-links { display: flex; flex-wrap: wrap; gap: 0.4rem; padding: 0; list-style: none }
aside .word-links { max-height: 22rem; overflow-y: auto }
.word-links li { margin: 0 }
.word-links a { display: block; padding: 0.05rem 0.55rem; border-radius: var(--radius); background: var(--muted); font: 1.05rem/1.5 var(--font-heading); color: inherit; text-decoration: none }
.word-links a:hover { text-decoration: underline }
