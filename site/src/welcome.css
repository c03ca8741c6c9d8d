.welcome { display: grid; min-height: 100dvh }
@media (min-width: 56rem) { .welcome { grid-template-columns: 1.15fr 1fr } }

.pitch {
  display: grid; gap: 1.5rem; align-content: center;
  padding: clamp(1.5rem, 6vw, 5rem);
  background: var(--hazard) bottom / 100% 14px no-repeat, var(--sign-yellow);
  color: var(--charcoal);
}
h1 { font-size: clamp(1.5rem, 3.2vw, 2.5rem); line-height: 1; text-transform: uppercase }
h1 strong { display: block; font-size: 2.6em; font-weight: 900; letter-spacing: -0.04em }
p { max-width: 30rem; font-size: 1.25rem; font-weight: 550 }
ol { display: grid; gap: 0.6rem; max-width: 30rem; margin: 0 0 1rem; padding-inline-start: 1.4rem; list-style: decimal }
li::marker { color: inherit; font-weight: 800 }
.door { display: grid; align-content: center; padding: 1.5rem }
