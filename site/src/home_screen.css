.rodeos { display: grid; grid-template-columns: repeat(auto-fill, minmax(min(19rem, 100%), 1fr)); gap: 1rem; padding: 0; list-style: none }
.rodeos li { position: relative; display: grid; gap: 0.4rem; align-content: start; margin: 0 }
.rodeos li:hover { border-color: var(--yellow) }
.rodeos h3 { font-size: 1.5rem; overflow-wrap: anywhere }
.rodeos h3 a { color: inherit; text-decoration: none }

/* The title's link covers its whole card. */
.rodeos h3 a::after { content: ""; position: absolute; inset: 0 }

.standing { display: flex; align-items: center; gap: 0.6rem; margin-top: 0.5rem }
