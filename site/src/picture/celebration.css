.lamp path { stroke: #c3cdf5 }
.lamp circle { fill: #fff3c4; stroke: #ffd97a44; stroke-width: 9; paint-order: stroke }
.firework { stroke-width: 2; stroke-linecap: round; stroke-dasharray: 1 6 3 6 9; opacity: 0 }

@media (prefers-reduced-motion: no-preference) {
  .lamp { animation: light-up 0.4s backwards }
  .firework { animation: burst 1.8s ease-out 3 }
}

@keyframes light-up { from { opacity: 0 } }

@keyframes burst {
  from { transform: scale(0.1); opacity: 1 }
  50% { transform: scale(0.95); opacity: 1 }
  to { transform: scale(1.05) translateY(8px); opacity: 0 }
}
