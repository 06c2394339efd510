.chart { margin-inline: 0; font-variant-numeric: tabular-nums; break-inside: avoid }

.plot {
  position: relative;
  height: clamp(13rem, 26vw, 19rem);
  margin: 2.6rem 2.2rem 2.4rem 3.2rem;
  color: var(--muted-foreground);
  font-size: 0.75rem;
  touch-action: pan-y;
  user-select: none;
}

.plot > *, .plot span { position: absolute; white-space: nowrap }

svg { display: block; width: 100%; height: 100%; overflow: visible }
path { fill: none; stroke-linecap: round; stroke-linejoin: round; vector-effect: non-scaling-stroke }
path.ground { fill: var(--rent); opacity: 0.07 }
path.rent { stroke: var(--rent); stroke-width: 3 }
path.on-time { stroke: var(--rent); stroke-width: 2; opacity: 0.45 }
path.unsettled { stroke: var(--rent); stroke-width: 2; stroke-dasharray: 3 5 }
path.index { stroke: var(--index); stroke-width: 1.75 }
path.index-dots { stroke: var(--index); stroke-width: 6 }
rect { opacity: 0.55 }
rect.under { fill: var(--underpaid) }
rect.over { fill: var(--overpaid) }

.rent-tick { inset-inline: 0; border-top: 1px solid var(--border) }
.rent-tick span { right: 100%; translate: -0.5rem -50%; color: var(--rent) }
.index-tick { left: 100%; translate: 0.5rem -50%; color: var(--index) }
.year-tick { top: 100%; translate: -50% 0.4rem }
.cursor { inset-block: 0; background: var(--foreground); opacity: 0.07 }

.marker { inset-block: 0; border-left: 1px dotted }
.marker span { bottom: 100%; translate: -50% -0.2rem; font-weight: 600 }
.marker .rolled { width: min-content; white-space: normal; text-align: center; line-height: 1.1 }
.marker.flagged { color: var(--destructive) }

.readout, figcaption { display: flex; flex-wrap: wrap; align-items: baseline; gap: 0.25rem 1.25rem; color: var(--muted-foreground) }
.readout strong { min-width: 6.5rem; font: 600 1.15rem var(--font-heading) }
.readout strong, .readout b { color: var(--foreground) }
.readout .index { margin-inline-start: auto }
figcaption { font-size: 0.8rem }

.key::before { content: ""; display: inline-block; width: 1rem; margin-inline-end: 0.4rem; vertical-align: middle }
.key.rent::before { border-top: 3px solid var(--rent) }
.key.on-time::before { border-top: 2px solid var(--rent); opacity: 0.45 }
.key.index::before { border-top: 2px solid var(--index) }
.key.unsettled::before { border-top: 2px dashed var(--rent) }
.key.under::before { border-top: 0.6rem solid var(--underpaid); opacity: 0.55 }
.key.over::before { border-top: 0.6rem solid var(--overpaid); opacity: 0.55 }

@media (width < 40rem) {
  .plot { margin-inline: 2.6rem 1.4rem }
  .readout strong, .readout .index { width: 100% }
}
