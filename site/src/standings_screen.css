.leader { display: flex; flex-wrap: wrap; gap: 1rem 2rem; padding: 1.25rem 1.5rem; border-radius: calc(var(--radius) * 1.5) }
.leader > div { display: grid; flex: 1 1 22rem; gap: 0.2rem; align-content: start; overflow-wrap: anywhere }
.leader > .figure { flex: 0 1 auto }
.leader p { max-width: none; margin: 0 }
.name { font-size: 1.9rem; font-weight: 850; line-height: 1.15; letter-spacing: -0.02em }
.terms { font-weight: 600 }

/* The banner stays yellow in the dark, so its button can't follow the theme. */
.leader button, .leader button:hover { margin-top: 0.4rem; min-height: 2.5rem; background: var(--charcoal); color: white }
