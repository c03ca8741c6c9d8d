@media (min-width: 60rem) {
  .two-columns { grid-template-rows: auto 1fr }
  .brief { grid-area: 1 / 2 / 3 }
}

/* On a phone, someone who hasn't bid reads the order before they get to the form. */
.is-new > .brief { order: -1 }
