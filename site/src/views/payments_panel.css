.payments { display: flex; flex-wrap: wrap; align-items: start; gap: 1rem; font-variant-numeric: tabular-nums }
.payments > :first-child { flex: 9 1 34rem; min-width: 0 }
.payments > :last-child { flex: 1 1 20rem; min-width: 0 }
.stack { --gap: 0.6rem }
.total { max-width: none; text-align: end }
li { min-height: 2.75rem }
li button, .no-button { flex: none; width: 1.75rem; margin: 0 }

/* The badge sits above its amount, so that a narrow column has room for both. */
.badge { display: block; width: fit-content; margin-inline-start: auto }
