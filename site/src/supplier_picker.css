.picker { display: grid; gap: 0.5rem; grid-template-columns: minmax(0, 1fr) }
.picker :global(input) { width: 100% }
.picker :global([role=listbox]) { max-height: 18rem; overflow-y: auto }
.trades { --gap: 0.4rem; max-height: 9rem; overflow-y: auto }
.trades button { max-width: 100%; height: auto; min-height: 2rem; white-space: normal; overflow-wrap: anywhere }
.picker :global([role=option]) { flex: none; height: auto; min-height: 2.75rem; padding-block: 0.25rem; white-space: normal }

.tick {
  display: grid; place-items: center; flex: none; width: 1.25rem; height: 1.25rem;
  border: 1px solid var(--muted-foreground); border-radius: 0.3rem;
}
.tick :global(svg) { visibility: hidden; color: white }
:global([aria-checked=true]) .tick { border-color: var(--sign-green); background: var(--sign-green) }
:global([aria-checked=true]) .tick :global(svg) { visibility: visible }
