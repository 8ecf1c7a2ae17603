form { gap: 0.5rem }
form button { justify-self: end }
.history { padding: 0; list-style: none }
.history li { margin: 0; padding-block: 0.75rem; border-top: 1px solid var(--border) }
.history blockquote { margin-block: 0.35rem; color: var(--foreground); white-space: pre-line; overflow-wrap: anywhere }
.history i { display: block; color: var(--muted-foreground) }
