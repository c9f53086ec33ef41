.toolbar { display: flex; flex-wrap: wrap; align-items: center; gap: 0.25rem; padding: 0.5rem; container-type: inline-size }
.tools { display: flex; gap: 2px; margin-right: 0.5rem; border-radius: 8px; background: var(--night) }
[aria-pressed="true"] { background: var(--edge); color: var(--gold) }
.play { display: flex; gap: 0.25rem; margin-left: auto }
.play button { min-width: 6.5rem }

/* On a small laptop or a tablet, the tools close up to keep everything on one row. */
@container (max-width: 50rem) {
  .tools button { gap: 0.2rem; padding-inline: 0.3rem }
}

/* A touch screen's buttons are larger, so on a phone the tools share out the row, with each name
   under its icon. */
@media (max-width: 34rem) {
  .tools { width: 100%; margin: 0 }
  .tools button { flex: 1; flex-direction: column; gap: 0; height: auto; padding: 0.2rem 0; line-height: 1.2 }
}

/* On a sideways phone (see style.css), the tools stand beside the picture, in two columns. */
@media (orientation: landscape) and (max-height: 37.5rem) and (pointer: coarse),
  (orientation: landscape) and (max-height: 30rem) and (max-width: 60rem) {
  .toolbar { display: grid; grid-template-columns: 1fr 1fr; align-content: start }
  .tools, .play { grid-column: 1 / -1; display: grid; grid-template-columns: subgrid; margin: 0 }
  .toolbar button { width: 100% }
  .tools button { flex-direction: column; gap: 0; height: 2.75rem; padding: 0; line-height: 1.2 }
  .play button { grid-column: 1 / -1 }
}
