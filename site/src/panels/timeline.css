.strip {
  display: flex;
  flex-wrap: wrap;
  align-items: center;
  gap: 0.5rem 1rem;
  min-height: 4.25rem;
  padding: 0.5rem 1rem;
  border-top: 1px solid var(--edge);
}

p { margin: 0; color: var(--muted-foreground); font-size: 0.8rem }
strong { display: block; color: var(--foreground); font-variant-numeric: tabular-nums }
.worst { margin-left: auto; white-space: nowrap }
.entry { flex: 1 1 11rem; padding-left: 0.6rem; border-left: var(--thickness) solid var(--ink) }

.chart {
  position: relative;
  flex: 1 1 14rem;
  height: 3rem;
  border-top: 1px dashed #ff6b6b99;
  background: var(--night);
  cursor: ew-resize;
  touch-action: pan-y;
  user-select: none;
}

.chart:has(:focus-visible) { outline: 2px solid var(--gold); outline-offset: 2px }
.chart svg { display: block; width: 100%; height: 100% }
.now { fill: #ffffff26; stroke: #fff; vector-effect: non-scaling-stroke }

/* The slider lies unseen over the bars, and gives them its keys. */
.chart input { position: absolute; inset: 0; height: 100%; margin: 0; opacity: 0; pointer-events: none }
