.payments { display: flex; flex-wrap: wrap; align-items: start; gap: 1rem; font-variant-numeric: tabular-nums }
.payments > :first-child { flex: 9 1 40rem; min-width: 0 }
.payments > :last-child { flex: 1 1 18rem; min-width: 0 }
.stack { --gap: 0.6rem }
.total { max-width: none; text-align: end }
li { min-height: 2.75rem }
li button, .no-button { flex: none; width: 1.75rem; margin: 0 }

/* The badge is small, and uses its cell's padding, so that it fits beside its amount. */
.badge { margin-inline-start: -0.7rem; padding-inline: 0.3rem; font-size: 0.7rem }

/* The note goes under its amount, and uses its cell's padding, so its row is as high as any other. */
.outside { margin-block: -0.3rem; line-height: 1.1 }
.outside small { display: block; margin-inline: -1rem -0.6rem; color: var(--warning); font-size: 0.68rem }
