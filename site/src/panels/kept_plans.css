.kept { width: 28rem; max-width: calc(100vw - 1rem); background: var(--panel) }
header { display: flex; align-items: center; justify-content: space-between }
header h2 { margin: 0; color: inherit; font: 500 1.25rem Georgia, "Times New Roman", serif; letter-spacing: 0; text-transform: none }
p { margin: 0.5rem 0; color: #b9c0dc }
ul { margin: 0 -0.5rem; padding: 0; list-style: none }
li { margin: 0 }

.choice { display: flex; align-items: center; justify-content: start; gap: 1rem; width: 100%; padding: 0.4rem 0.5rem; border-radius: 8px }
.choice:hover { background: var(--edge) }
.facts { display: grid; justify-items: start; font-variant-numeric: tabular-nums }
strong { font-size: 1.15rem }
small { color: var(--muted-foreground) }
.best:not(:last-child) { margin-bottom: 0.4rem; padding-bottom: 0.4rem; border-bottom: 1px solid var(--edge) }
