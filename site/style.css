@import "stet/look";

/* The colors are a building site's: charcoal, concrete and the yellow of its signs. */
@palette { color: #b45309; gray: warm; buttons: ink }

:root {
  --radius: 0.5rem;
  --font-size: 0.9375rem;
  --sign-yellow: #fcc419;
  --sign-green: #1b7a43;
  --charcoal: #211e1b;
  --hazard: repeating-linear-gradient(-45deg, var(--sign-yellow) 0 12px, var(--charcoal) 12px 24px);
}

h1 { font-weight: 750; letter-spacing: -0.02em; overflow-wrap: anywhere }
dialog h2 { overflow-wrap: anywhere }

/* The frame */
.shell > header { border-top: 4px solid var(--sign-yellow) }
.logo {
  display: inline-flex; justify-content: center; align-items: baseline; flex: none;
  width: 2rem; line-height: 2rem; border-radius: 0.35rem;
  background: var(--sign-yellow); color: var(--charcoal); font-size: 1.1rem; font-weight: 850;
}
.logo small { color: inherit; font-size: 0.6rem }
.account-link { display: flex; align-items: center; gap: 0.5rem; color: inherit; text-decoration: none }
.account-link > .wide-only { max-width: 14rem; overflow: hidden; text-overflow: ellipsis; white-space: nowrap }

/* Layout that several screens use */
.two-columns { display: grid; gap: 1rem; max-width: none; align-items: start; grid-template-columns: minmax(0, 1fr) }
@media (min-width: 60rem) { .two-columns { grid-template-columns: minmax(0, 1fr) 22rem } }
.two-columns > .stack { --gap: 1rem; min-width: 0 }
.two-columns .card { --gap: 1rem }
.two-lines { display: grid; overflow-wrap: anywhere }
.two-lines small { color: var(--muted-foreground); font-weight: 400 }
.short-form { max-width: 26rem }
.attention { border-inline-start: 4px solid var(--sign-yellow) }
.countdown { font-variant-numeric: tabular-nums }
.written { white-space: pre-line; overflow-wrap: anywhere }
.eyebrow { font-size: 0.75rem; font-weight: 700; letter-spacing: 0.1em; text-transform: uppercase }
.refusal { max-width: 36rem; margin: 3rem auto }
.refusal h1 { color: var(--foreground); font-size: 1.4rem }

/* A place is green for first, yellow while there's time to catch up, and otherwise gray. */
.leading { background: var(--sign-green); color: white }
.chasing { background: var(--sign-yellow); color: var(--charcoal) }
.quiet { background: var(--secondary); color: var(--foreground) }

/* Signing in */
.sign-in { width: 100%; max-width: 24rem; margin-inline: auto }
.signed-out { visibility: hidden }
.sign-in-again { width: 26rem; border: 0; background: none; box-shadow: none }
.sign-in-again[open] { display: grid; gap: 1rem }
.sign-in-again > .row { order: -1 }
.sign-in-again::backdrop { background: var(--background) }
fieldset[name=code] { display: contents }
