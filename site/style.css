@import "stet/look";

/* The build works out the page's colors from this one. `stet doc PAGE-PARTS.look` has the other settings, and the classes. */
@palette { color: #24527a; gray: warm }

:root {
  --font-heading: "Iowan Old Style", Charter, Georgia, "Liberation Serif", serif;
  --radius: 6px;
}

.brand { font-family: var(--font-heading); font-size: 1.3rem }
h1 { font-size: 2.1rem }
h2 { font-family: var(--font-heading); font-size: 1.4rem }

/* A screen's main column, with a narrower one beside it when there's room. */
.with-margin { display: grid; grid-template-columns: minmax(0, 1fr); gap: 2rem 3rem; align-items: start }
@media (min-width: 60rem) {
  .with-margin { grid-template-columns: minmax(0, 1fr) 20rem }
}
.narrow-screen { width: 100%; max-width: 28rem; margin-inline: auto }

.sign-in { width: 100%; max-width: 24rem; margin-inline: auto }
.signed-out { visibility: hidden }
.sign-in-again { width: 26rem; border: 0; background: none; box-shadow: none }
.sign-in-again[open] { display: grid; gap: 1rem }
.sign-in-again > .row { order: -1 }
.sign-in-again::backdrop { background: var(--background) }
fieldset[name=code] { display: contents }

/* The parts of an entry. */
.headword, .definition, .example { margin: 0; font-family: var(--font-heading); overflow-wrap: anywhere }
.headword { font-weight: 700; color: var(--primary-text); text-decoration: none }
a.headword:hover { text-decoration: underline }
.forms { margin: 0; color: var(--muted-foreground); overflow-wrap: anywhere }
.definition { font-size: 1.15rem; line-height: 1.45 }
.definition a { color: inherit; text-decoration: underline dotted var(--primary-text); text-underline-offset: 0.2em }
.example { font-size: 1.05rem; font-style: italic; color: var(--muted-foreground) }
h1.headword { font-size: clamp(2.3rem, 6vw, 3.25rem); line-height: 1.1 }
.full-entry { --gap: 0.9rem }
.full-entry > * { margin-block: 0 }
.full-entry .definition { font-size: 1.55rem }
.full-entry .example { font-size: 1.2rem }
form.wording, p.alert { max-width: none }
