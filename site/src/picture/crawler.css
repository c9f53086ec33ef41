.paint { fill: var(--gold) }
.ballast { fill: #b9821a }
.window { fill: #1b2748 }
.gantry { fill: none; stroke: #b9821a; stroke-width: 2; stroke-linejoin: round }
.boom { stroke: var(--gold); stroke-width: 6; stroke-linecap: round }
.lattice { stroke: #4a3608; stroke-width: 2.6; stroke-dasharray: 5 2.5 }
.rope { stroke: #d5d9ea; stroke-width: 0.9 }
.hook { fill: none; stroke: #fff; stroke-width: 2; stroke-linecap: round }
.lamp { fill: #fff6d6 }
.track { fill: #11141f; stroke: #9aa0b8; stroke-width: 2.5; stroke-dasharray: 3.5 1.5 }
.wheels { stroke: #6c738f; stroke-width: 6; stroke-linecap: round; stroke-dasharray: 0 10.5 }
.crane text { fill: #2a1e02; font-size: 10px; font-weight: 700; text-anchor: middle }
.reach circle { fill: #ffc53d08; stroke: #ffc53d66; stroke-dasharray: 3 5 }
.reach text { fill: #e6c272; text-anchor: middle }
