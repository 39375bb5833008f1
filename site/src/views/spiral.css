svg { display: block; width: 100% }
rect, .turn { stroke: var(--board); vector-effect: non-scaling-stroke }
.turn { fill: url(#sheen); fill-opacity: 0.86 }
.dimension { stroke: var(--board-muted) }
text { fill: var(--board-muted); font-size: 12px }

@media screen and (max-width: 34rem) {
  text { font-size: 21px }
}

@media print {
  rect, .turn { stroke: var(--board-ink); stroke-width: 0.75 }
  text { font-size: 15px }
}
