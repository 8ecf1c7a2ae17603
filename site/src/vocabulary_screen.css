input[type=search] { flex: 0 1 16rem; max-width: 16rem }
form { max-width: none }
.letters > div { display: grid; grid-template-columns: 3rem minmax(0, 1fr); align-items: baseline; padding-block: 0.7rem; border-top: 1px solid var(--border) }
.letters dt { font: 600 1.5rem var(--font-heading); color: var(--primary-text) }
.letters dd { display: grid; grid-template-columns: repeat(auto-fill, minmax(6rem, 1fr)); gap: 0.3rem 0.5rem; margin: 0 }
.letters a { font: 1.1rem/1.5 var(--font-heading); color: inherit; text-decoration: none; overflow-wrap: anywhere }
.letters a:hover { text-decoration: underline }
.letters small { display: block }
