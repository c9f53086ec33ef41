.unbuilt { stroke: #c3cdf5; stroke-dasharray: 2 4; opacity: 0.4 }
.member path { stroke-width: var(--thickness); stroke-linecap: round }
.member circle { fill: #0e1426; stroke: #e8edff; stroke-width: 1.2 }
.spray { fill: #dbe6ff; opacity: 0.85 }
.chosen { stroke: #fff; stroke-width: 12; stroke-linecap: round; opacity: 0.9 }
