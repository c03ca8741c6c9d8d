.exchange { max-width: none; padding-bottom: 1rem; border-bottom: 1px solid var(--border) }
.exchange:last-child { padding-bottom: 0; border-bottom: 0 }
.exchange p { margin: 0 }
