.bill { padding: 0.6rem 1rem 0.75rem; border-bottom: 1px solid var(--edge); font-variant-numeric: tabular-nums }
header, p { display: flex; align-items: baseline; justify-content: space-between; gap: 0.5rem; margin: 0 }
strong { font-size: 1.6rem; font-weight: 600 }
.limit { flex: 1; color: var(--muted-foreground) }
.margin { color: #7ee0c3 }
.over .margin { color: #ffa98a }
