.headword { font-size: 1.15rem }
.wanted { display: grid; grid-template-columns: repeat(auto-fill, minmax(15rem, 1fr)); gap: 0.75rem; padding: 0; list-style: none }
.wanted li { display: flex; align-items: center; justify-content: space-between; gap: 0.75rem; margin: 0; padding: 0.75rem 1rem }
.wanted h3 { font-size: 1.15rem; overflow-wrap: anywhere }
