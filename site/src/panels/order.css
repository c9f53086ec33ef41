.order { display: flex; flex: 1; flex-direction: column; min-height: 0 }
header { display: flex; align-items: center; padding: 0.5rem 0.5rem 0.25rem 1rem }
footer { display: flex; flex-wrap: wrap; justify-content: space-between; gap: 0.25rem; padding: 0.4rem; border-top: 1px solid var(--edge) }
.shelf { display: grid; width: 100% }
h2 { flex: 1 }
p { margin: 1rem 0.5rem; color: var(--muted-foreground) }

.steps { flex: 1; overflow-y: auto; padding: 0.25rem 0.5rem 1rem }
.steps :global(ul) { gap: 0; margin: 0 }
.steps :global(li) { gap: 0; min-height: 0; margin: 0; padding: 0; border: 0; background: var(--panel) }

.step {
  display: flex;
  flex: 1;
  align-items: center;
  gap: 0.6rem;
  width: 100%;
  padding: 0.25rem 0.5rem;
  border-radius: 6px 6px 0 0;
  font-variant-numeric: tabular-nums;
}

.step:hover { background: var(--edge) }
.later { opacity: 0.6 }

/* The gold line lies between two steps. */
.step[aria-current="step"] { background: var(--edge); box-shadow: inset 0 -2px var(--gold) }
.at-start { box-shadow: inset 0 2px var(--gold) }

.position { min-width: 1.3rem; font-weight: 600; text-align: right }
.swatch { width: 1.1rem; border-top: var(--thickness) solid var(--ink); border-radius: 3px }
.removal .swatch { border-top-style: dotted }
.name { flex: 1; text-align: left }
.stay .name { color: var(--stay) }
.charge { color: var(--muted-foreground) }
