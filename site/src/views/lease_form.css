h3 { padding-top: 0.75rem; border-top: 1px solid var(--border) }
input, select, label { min-width: 0 }

.fields { display: grid; grid-template-columns: repeat(6, minmax(0, 1fr)); gap: 0.9rem 1rem; align-items: start }
.fields > * { grid-column: span 2 }
.fields > .half { grid-column: span 3 }
.fields input, .fields select, .review-row input { width: 100% }

.notice { display: grid; grid-template-columns: 4.5rem 1fr; gap: 0.5rem; align-items: start }
.review-row { display: grid; grid-template-columns: 1fr 1fr 1fr auto; gap: 0.5rem; align-items: start }
.review-row button { margin-top: 1.6rem }

footer p { flex: 1 1 14rem; margin: 0; max-width: none; font-weight: 600 }
footer .alert { flex-basis: 100%; font-weight: normal }
footer p:empty { flex-basis: 0 }

@media (width < 40rem) {
  .fields > * { grid-column: span 3 }
  .fields > :is(.half, .roomy, .notice) { grid-column: span 6 }
  .review-row { grid-template-columns: 1fr 1fr auto }
  .review-row .noticed { grid-area: 2 / 2 / auto / -1 }
}
