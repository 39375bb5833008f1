svg { display: block }
path { fill: none }
circle { vector-effect: non-scaling-stroke }
text { fill: var(--board-muted); font-size: 14px; text-anchor: middle }

.patterns { position: absolute; width: 0; height: 0 }
.strands { fill: url(#strands) }
.strand { fill: #e59a5c }

.sleeve { fill: var(--sleeve) }
.bore, .bundle { fill: var(--board) }
.taped { fill: var(--tape) }
.spare { fill: color-mix(in srgb, var(--spare) 22%, var(--board)); stroke: var(--spare) }

.estimate { fill: var(--estimate); fill-opacity: 0.14; stroke: var(--estimate); stroke-width: 2 }
.melted { fill: var(--estimate); fill-opacity: 0.45 }
.outline { fill: none; stroke: var(--copper); stroke-width: 2; stroke-dasharray: 6 4 }

.center-line { stroke: var(--board-muted); stroke-opacity: 0.35; stroke-dasharray: 14 4 2 4 }
.extension { stroke: var(--board-muted); stroke-opacity: 0.55; stroke-width: 0.75 }
.dimension { stroke: var(--board-muted) }

@media screen and (max-width: 34rem) {
  text { font-size: 22px; translate: 0 4px }
}

/* On white paper, a pale shape such as a white wire needs an outline. */
@media print {
  .wire, .sleeve, .bore, .taped, .bundle { stroke: var(--board-ink); stroke-width: 0.75 }
  .center-line, .extension { stroke-opacity: 0.7; stroke-width: 0.75 }
  .estimate { fill-opacity: 0.06 }
  .melted { fill-opacity: 0.25 }
}
