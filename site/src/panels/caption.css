.caption {
  display: flex;
  flex-wrap: wrap;
  align-items: center;
  gap: 0.5rem 1rem;
  min-height: 6rem;
  padding: 0.6rem 1rem;
}

.message { flex: 1 1 18rem }
h2 { margin: 0 0 0.15rem; font: 500 1.25rem Georgia, "Times New Roman", serif }
.alarm h2 { color: var(--alarm) }
p { margin: 0; color: #b9c0dc }
.diagnosis { color: var(--foreground); font-weight: 600 }
