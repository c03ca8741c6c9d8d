.supplier { display: flex; align-items: center; gap: 0.75rem; text-align: start }
.plaque { flex: none; min-width: 3rem; padding: 0.35rem 0.4rem; border-radius: 0.35rem; font-weight: 800; text-align: center }
.email { font-weight: 400 }
.figure { white-space: nowrap }

/* The first column sorts by a number, but reads as text. */
.standings :global(th:first-child), .standings :global(th:first-child button) { justify-content: start; text-align: start }
