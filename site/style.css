@import "stet/look";

@palette { color: #17624f; gray: warm }

:root {
  --font-heading: "Iowan Old Style", "Palatino Linotype", Georgia, "Liberation Serif", serif;
  --paper: light-dark(#faf8f3, #171614);
  --rent: var(--primary-text);
  --index: light-dark(#a96a10, #e5ad55);
  --underpaid: light-dark(#b8392b, #f29384);
  --overpaid: light-dark(#2c62b0, #8db4f2);
}

@media screen {
  body { background: var(--paper) }
}

h1 { font-size: clamp(1.6rem, 4vw, 2.2rem) }
h2, h3 { font-family: var(--font-heading) }
h2 { font-size: 1.35rem }
h3 { font-size: 1.15rem }

.stats { margin-block: 1.5rem }
.stats dt + dd { font-size: clamp(1.35rem, 1.9vw, 1.75rem) }

/* These figures are smaller than the headlines, since nobody owes them. */
.missed-cost dl { display: flex; flex-wrap: wrap; gap: 0.5rem 2.5rem; margin: 0 }
.missed-cost dd { margin: 0 }
.missed-cost dt + dd { font-size: 1.25rem; font-weight: 600; font-variant-numeric: tabular-nums }

.underpaid { color: var(--underpaid) }
.overpaid { color: var(--overpaid) }

/* A short form whose fields and buttons share a line. */
form.inline { display: flex; flex-flow: row wrap; align-items: end; gap: 0.5rem }
form.inline > * { align-self: end }
form.inline .field-error { order: 1; flex-basis: 100% }

dialog.wide-dialog { width: 48rem; padding-bottom: 0; scroll-padding-bottom: 6rem }
dialog.wide-dialog:has(footer .alert) { scroll-padding-bottom: 12rem }
dialog.wide-dialog form { max-width: none }

dialog.wide-dialog footer {
  position: sticky;
  bottom: 0;
  display: flex;
  flex-wrap: wrap;
  justify-content: end;
  gap: 0.5rem;
  padding-block: 1rem;
  border-top: 1px solid var(--border);
  background: var(--popover);
}

td.editable { cursor: cell; text-decoration: underline dotted var(--input); text-underline-offset: 0.3em }
[role=grid] tr > :first-child { padding-inline-start: 0.5rem }
[role=grid] tr > :last-child { padding-inline-end: 0.5rem }

/* On a phone the grid takes its card's whole width, so that what was paid shows without scrolling. */
@media (width < 40rem) {
  .payments > .card > :has([role=grid]) { margin-inline: -1rem -0.4rem }
}

@media print {
  dialog.wide-dialog { width: auto }
  dialog.wide-dialog footer, form.inline, main > header button { display: none }
}
