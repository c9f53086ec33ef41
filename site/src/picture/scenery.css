.star { fill: #dfe6ff; opacity: 0.5 }
.moon { fill: #f6ecd0 }
.far-hills { fill: #35336a }
.near-hills { fill: #25274f }
.pine { fill: #11172c }
.rock { fill: #151a2e; stroke: #39406a; stroke-width: 1 }
.strata { fill: none; stroke: #222945; stroke-width: 2; stroke-linecap: round }
.road { stroke: #566088; stroke-width: 7 }
.anchor { fill: #0e1426; stroke: #7ee0c3; stroke-width: 2 }
.ring { fill: #0e1426; stroke: var(--stay); stroke-width: 2.5 }
.mast { fill: none; stroke: #6b749e; stroke-width: 1.5 }
.lane { fill: #cdbfe6; font-size: 10px; letter-spacing: 0.25em; text-anchor: middle }
.hull { fill: #10142a }
.cabin { fill: #8b8fb5 }
.portholes { stroke: #ffe2a0; stroke-width: 4; stroke-dasharray: 5 5 }
.ripple { stroke: #c9a3c9; stroke-linecap: round; opacity: 0.22 }
