.alerts { display: grid; gap: 0.5rem }
.alerts:empty { position: absolute }

.warn, .clear {
  display: grid;
  grid-template-columns: auto 1fr auto;
  gap: 0.5rem;
  align-items: center;
  padding: 0.55rem 0.7rem;
  border: 1px solid;
  border-radius: 0.7rem;
}

.warn { background: var(--destructive-soft); color: var(--destructive) }
.clear { background: var(--success-soft); color: var(--success) }
p { margin: 0; color: var(--foreground); font-size: 0.85rem; line-height: 1.35 }
button { border-color: var(--input); background: var(--card) }
