.review { padding: 0 }

h3 button {
  display: flex;
  flex-wrap: wrap;
  align-items: center;
  justify-content: start;
  gap: 0.25rem 0.6rem;
  width: 100%;
  padding: 0.85rem 1.1rem;
  font: 0.95rem var(--font-sans);
}

.date { font: 600 1.15rem var(--font-heading) }
.change { margin-inline-start: auto; color: var(--muted-foreground); font-variant-numeric: tabular-nums }
.change strong { color: var(--foreground) }
.change.lapsed { text-decoration: line-through }
.advice, .no-rent { max-width: none }
.body { padding: 0.25rem 1.25rem 1.1rem }

.workings { margin: 0; display: block; font-variant-numeric: tabular-nums }

.workings > div {
  display: grid;
  grid-template-columns: 10rem 1fr auto;
  gap: 0 1rem;
  padding: 0.4rem 0.6rem;
  border-top: 1px solid var(--border);
}

.workings dt, .workings dd { margin: 0; font-size: inherit; color: inherit }
.workings .how { color: var(--muted-foreground) }
.workings .answer { text-align: end }
.workings .result { background: var(--selected) }
.result dt, .result .answer { font-weight: 700 }

@media (width < 40rem) {
  .workings > div { grid-template-columns: 1fr auto }
  .workings .how { grid-area: 2 / 1 / 3 / 3; font-size: 0.85rem }
}
