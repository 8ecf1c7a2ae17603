.desk { display: grid; grid-template-columns: repeat(auto-fit, minmax(min(100%, 22rem), 1fr)); gap: 1.5rem 3rem; align-items: start }
.desk :global(:is(input, textarea)) { font: 1.15rem/1.45 var(--font-heading) }
.desk :global(.marked) { font-size: 1.35rem }
