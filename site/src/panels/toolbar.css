.toolbar { display: flex; flex-wrap: wrap; align-items: center; gap: 0.25rem; padding: 0.5rem }
.tools { display: flex; gap: 2px; margin-right: 0.5rem; border-radius: 8px; background: var(--night) }
[aria-pressed="true"] { background: var(--edge); color: var(--gold) }
.play { display: flex; gap: 0.25rem; margin-left: auto }
.play button { min-width: 6.5rem }

/* A touch screen's buttons are larger, so on a phone the tools share out the row. */
@media (max-width: 27rem) {
  .tools { width: 100%; margin: 0 }
  .tools button { flex: auto; gap: 0.2rem; padding-inline: 0 }
}
