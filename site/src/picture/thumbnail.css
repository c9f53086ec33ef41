.thumbnail { display: block; flex: none; width: 9rem; height: auto; border-radius: 6px; background: #212a5c }
rect { fill: var(--night) }

path {
  stroke: var(--ink);
  stroke-width: calc(0.5px + var(--thickness) / 4);
  stroke-linecap: round;
  vector-effect: non-scaling-stroke;
}
