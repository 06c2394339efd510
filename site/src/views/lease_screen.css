.clause {
  max-width: 54rem;
  padding-inline-start: 1rem;
  border-inline-start: 3px solid var(--index);
  font: italic 1.1rem/1.5 var(--font-heading);
}
