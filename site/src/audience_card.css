/* A long reason would otherwise squeeze the names. */
.reason { max-width: 20rem }
