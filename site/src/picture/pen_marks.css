.dots { stroke: #c3cdf5; stroke-width: 2.4; stroke-linecap: round; opacity: 0.4 }
.aim { fill: none; stroke: var(--gold); stroke-width: 2 }
.start { fill: var(--gold) }
.sketch path { stroke: var(--ink); stroke-width: var(--thickness); stroke-linecap: round; opacity: 0.8 }
.sketch.refused path { stroke: var(--alarm) }
.picked { stroke: var(--gold); stroke-width: 14; stroke-linecap: round; opacity: 0.35 }
.picked.doomed { stroke: var(--alarm) }
.caution { fill: #ffc9a8; font-size: 1.1em }
