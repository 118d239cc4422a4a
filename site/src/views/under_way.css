article {
  display: grid;
  gap: 0.3rem;
  padding: 0.4rem 0.6rem 0.55rem;
  border: 1px dashed var(--input);
  border-radius: 0.55rem;
}

.clean-first { justify-self: start }
header { display: flex; gap: 0.5rem; align-items: center; justify-content: space-between }
h3 { font-size: 0.95rem }

h3 small {
  margin-left: 0.2rem;
  color: var(--muted-foreground);
  font-size: 0.85rem;
  font-weight: 400;
}
