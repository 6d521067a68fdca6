.tiles { display: grid; grid-template-columns: repeat(auto-fill, minmax(15rem, 1fr)); gap: 1rem; padding: 0; list-style: none }
.tiles li { position: relative; display: flex; flex-direction: column; gap: .5rem; margin: 0 }
.tiles li > * { margin: 0 }
.tiles li:hover { border-color: var(--primary-text) }
progress { width: 100% }

/* The whole tile is its link. */
.tiles a { color: inherit; text-decoration: none }
.tiles a::after { content: ""; position: absolute; inset: 0 }
