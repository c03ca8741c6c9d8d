.sign {
  display: grid; gap: 0.6rem; padding: 1.75rem 2rem;
  border-radius: calc(var(--radius) * 1.5);
  outline: 3px solid currentColor; outline-offset: -10px;
  transition: background-color 0.4s;
}
p { margin: 0 }
.wording { font-size: 1.15rem; font-weight: 750; line-height: 1.05; letter-spacing: 0.02em; text-transform: uppercase }
.wording strong { display: block; font-size: clamp(2.5rem, 7vw, 4.5rem); font-weight: 900; letter-spacing: -0.03em }
.advice { font-weight: 500; overflow-wrap: anywhere }
.quiet { outline-color: var(--input) }
.quiet strong { font-size: clamp(2rem, 5vw, 3rem) }
