.option {
  display: grid;
  gap: 0.45rem;
  padding: 0.55rem 0.6rem;
  border: 1px solid var(--border);
  border-radius: 0.55rem;
}

header { display: flex; gap: 0.5rem; align-items: center; justify-content: space-between }
h3 { font-size: 0.95rem }

h3 small {
  margin-left: 0.2rem;
  color: var(--muted-foreground);
  font-size: 0.85rem;
  font-weight: 400;
}

.costs { display: grid; gap: 0.15rem; color: var(--warning); font-size: 0.8rem }
.costs:empty { display: none }
.costs li { display: flex; gap: 0.35rem; align-items: center }
.costs :global(svg) { flex: none }
.previewed { border-color: var(--ring); box-shadow: 0 0 0 1px var(--ring) }
