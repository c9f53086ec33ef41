.run-label { position: relative; pointer-events: none }
.badge { position: absolute; top: 0.5rem; left: 0.5rem; background: var(--gold); color: var(--night); font-weight: 600 }
.testing { background: #7ee0c3 }
