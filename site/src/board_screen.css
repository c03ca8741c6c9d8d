.cards { display: grid; grid-template-columns: repeat(auto-fill, minmax(min(20rem, 100%), 1fr)); gap: 1rem; padding: 0; list-style: none }
.card { position: relative; display: grid; grid-template-rows: 1fr auto; gap: 0; margin: 0; padding: 0; overflow: hidden }
.card:hover, .card:focus-within { border-color: var(--foreground) }
.about { display: grid; gap: 0.35rem; align-content: start; padding: 1rem 1.25rem 1.25rem; overflow-wrap: anywhere }
.about > * { margin: 0 }
h3 { font-size: 1.2rem; font-weight: 700 }
h3 a { color: inherit; text-decoration: none }

/* The title's link covers the whole card. */
h3 a::after { content: ""; position: absolute; inset: 0 }

.strip { display: flex; justify-content: space-between; align-items: center; gap: 1rem; min-height: 3.75rem; margin: 0; padding: 0.5rem 1.25rem; font-weight: 550; overflow-wrap: anywhere }
.strip small { display: block; color: inherit; font-weight: 400 }
.place { font-size: 1.6rem; font-weight: 900; letter-spacing: -0.02em; text-transform: uppercase }
.cost { flex: none; font-size: 1.15rem; font-weight: 800 }
