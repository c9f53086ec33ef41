.drawn path { stroke: var(--ink); stroke-width: var(--thickness); stroke-linecap: round }
.drawn.stay path { stroke-dasharray: 6 4 }
.drawn circle { fill: #0e1426; stroke: #e8edff; stroke-width: 1.5 }
.tag rect { fill: #0e1426; stroke: var(--ink) }
.tag text { fill: #fff; font-size: 10px; font-weight: 600; text-anchor: middle }
.absent { opacity: 0.3 }
.later rect { stroke-opacity: 0.3 }
.later text { fill: #9aa3c7 }
