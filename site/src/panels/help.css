.help { width: 54rem; max-width: calc(100vw - 1rem); background: var(--panel) }
header { display: flex; align-items: center; justify-content: space-between }
h2 { margin: 0; font: 500 1.5rem Georgia, "Times New Roman", serif }
.parts { display: flex; flex-wrap: wrap; align-items: start; gap: 1rem 2.5rem }
.parts :global(dl) { flex: 1 1 15rem }
ol { flex: 2 1 24rem; margin: 0; padding-left: 1.2rem }
li { margin-bottom: 0.75rem; color: #b9c0dc }
b { color: var(--gold) }
