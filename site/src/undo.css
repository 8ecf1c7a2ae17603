.offer { width: 100% }
form > p { margin: 0 }
article { --gap: 0.5rem }
.headword { font-size: 1.5rem }
