.order-header > div { display: grid; flex: 1 1 20rem; gap: 0.5rem; min-width: 0 }
.order-header :is(h1, p) { max-width: none; margin: 0 }
.facts { display: flex; flex-wrap: wrap; gap: 0.4rem 1.1rem; color: var(--muted-foreground) }
.facts > span:not(.badge) { display: inline-flex; gap: 0.35rem; align-items: center; overflow-wrap: anywhere }

.materials { overflow-wrap: anywhere }
.materials li { flex-wrap: nowrap; align-items: baseline }
.materials li > div { flex: 1 1 0 }
.materials strong { flex: 0 1 auto; max-width: 45%; text-align: end }
.notes { padding: 0.75rem; border-radius: var(--radius); background: var(--muted); white-space: pre-line; overflow-wrap: anywhere }

.rates { display: grid; gap: 0.75rem; margin: 0 }
.rates > div { display: grid; grid-template-columns: 1fr auto; column-gap: 0.75rem }
.rates dt { color: inherit; font-size: inherit; font-weight: 550 }
.rates dd { margin: 0; color: var(--muted-foreground); font-size: 0.85rem }
.rates dd.amount { grid-area: 1 / 2 / 3; align-self: center; color: inherit; font-size: 1.25rem; font-weight: 750 }
