form { gap: 0.5rem }
form button { justify-self: end }
.history { padding: 0; list-style: none }
.history li { margin: 0; padding-block: 0.75rem; border-top: 1px solid var(--border) }
.deed { margin: 0 }
.history blockquote { padding-inline-start: 0.75rem; border-inline-start: 2px solid var(--border); margin-block: 0.35rem; color: var(--foreground); white-space: pre-line; overflow-wrap: anywhere }
.history i { display: block; color: var(--muted-foreground) }
