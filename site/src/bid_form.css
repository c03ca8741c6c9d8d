.bid { display: grid; gap: 1.25rem }
@media (min-width: 40rem) { .bid { grid-template-columns: minmax(0, 4fr) minmax(0, 5fr); gap: 2rem } }
.fields { display: grid; gap: 0.9rem; align-content: start }
.working { display: flex; flex-direction: column; gap: 0.75rem; padding: 1rem; border-radius: var(--radius); background: var(--muted) }
.working > button { margin-top: auto; min-height: 2.5rem }
.receipt { display: grid; gap: 0.3rem; margin: 0; font-variant-numeric: tabular-nums }
.receipt > div { display: flex; justify-content: space-between; align-items: baseline; gap: 1rem }
.receipt dt { font-size: inherit; font-weight: 400 }
.receipt dd { margin: 0; white-space: nowrap }
.total { margin-top: 0.25rem; padding-top: 0.5rem; border-top: 2px solid var(--foreground) }
.total dt { color: inherit; font-weight: 650 }
.total dd { font-size: 1.35rem; font-weight: 750 }
.verdict { font-size: 0.875rem }
