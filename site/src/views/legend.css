.legend {
  display: flex;
  flex-wrap: wrap;
  gap: 0.2rem 0.7rem;
  justify-content: center;
  margin: 0.45rem 0 0;
  padding: 0;
  color: var(--muted-foreground);
  font-size: 0.75rem;
}

li { display: flex; gap: 0.25rem; align-items: center }
.swatch { width: 0.75rem; height: 0.75rem; border-radius: 22%; background: var(--ward) }
.outline { border: 1.5px solid; background: none }
.round { border-radius: 50% }
