.letter { padding-bottom: 1.5rem }
h2 { outline: none }
.letter > * { max-width: none; margin: 0 0 0.9rem }
.prose { font: 1.05rem/1.5 var(--font-heading) }
.letter .enclosure { margin-top: 2rem; break-inside: avoid }
.enclosure h3 { margin: 0 0 0.5rem }

/* This leaves room to sign. */
.letter .prose + .enclosure { margin-top: 4rem }

@media print {
  .alert { display: none }
}
