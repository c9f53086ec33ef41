.toolbar { display: flex; flex-wrap: wrap; align-items: center; gap: 0.25rem; padding: 0.5rem }
.tools { display: flex; gap: 2px; margin-right: 0.5rem; border-radius: 8px; background: var(--night) }
[aria-pressed="true"] { background: var(--edge); color: var(--gold) }
.play { display: flex; gap: 0.25rem; margin-left: auto }
.primary { min-width: 6.5rem }
