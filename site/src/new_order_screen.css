.lines { display: grid; gap: 0.5rem }
.lines > button { justify-self: start }
.line { display: grid; grid-template-columns: minmax(0, 5fr) minmax(0, 2fr) 2.25rem; gap: 0.5rem; align-items: start }
.line input { width: 100% }
.pair { display: grid; grid-template-columns: minmax(0, 5fr) minmax(0, 3fr); gap: 1rem 0.75rem }

/* If neither is picked, the page scrolls to these, and the bar at the top mustn't cover them. */
input[type=radio] { scroll-margin-top: 8rem }
