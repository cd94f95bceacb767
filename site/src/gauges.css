.gauges {
  display: grid;
  grid-template-columns: 3.75rem 1fr 1fr;
  gap: 0.75rem;
  align-items: center;
}

dl { display: block; margin: 0; white-space: nowrap }
dt { font-size: 0.7rem; letter-spacing: 0.1em; text-transform: uppercase; color: var(--quiet) }
dd { margin: 0; font-size: 0.8rem; color: var(--quiet) }

.figure { font-variant-numeric: lining-nums tabular-nums }
.figure b { font: 600 1.9rem / 1.15 var(--font-heading); color: var(--paper) }
.figure span { margin-inline-start: 0.4rem; font-size: 0.9rem; font-weight: 600; color: var(--red) }

svg { width: 100%; height: auto }
circle { fill: none; stroke-width: 4 }
.rim { stroke: var(--line) }
.swept { stroke: var(--wet-ink) }
.goal { stroke: var(--brass); stroke-width: 9 }
path { fill: var(--paper) }
.complete .swept { stroke: var(--brass) }

@media (max-width: 30rem), (max-width: 48rem) and (orientation: landscape) {
  .gauges { grid-template-columns: 2.5rem 1.25fr 1fr; gap: 0.5rem }
  .figure b { font-size: 1.5rem }
  .figure span, dd { font-size: 0.72rem }

  /* These words give way to a wide forecast, which would otherwise run off the side. */
  #turning { contain: inline-size; overflow: hidden; text-overflow: ellipsis }
}
