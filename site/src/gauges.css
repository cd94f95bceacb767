dl { display: block; margin: 0; white-space: nowrap }
dt { font-size: 0.7rem; letter-spacing: 0.1em; text-transform: uppercase; color: var(--quiet) }
dd { margin: 0; font-size: var(--gauge-words-size); color: var(--quiet) }

.figure { font-variant-numeric: lining-nums tabular-nums }
.figure b { font: 600 var(--gauge-figure-size) / 1.15 var(--font-heading); color: var(--paper) }
.figure span { margin-inline-start: 0.4rem; font-size: var(--gauge-forecast-size); font-weight: 600; color: var(--red) }

svg { width: 100%; height: auto }
circle { fill: none; stroke-width: 4 }
.rim { stroke: var(--line) }
.swept { stroke: var(--wet-ink) }
.goal { stroke: var(--brass); stroke-width: 9 }
path { fill: var(--paper) }
.complete .swept { stroke: var(--brass) }
