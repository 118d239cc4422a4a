.figures {
  grid-area: figures;
  display: grid;
  grid-template-columns: 1fr 1.45fr repeat(4, 1fr);
  gap: 1px;
  margin: 0;
  overflow: hidden;
  border: 1px solid var(--border);
  border-radius: 0.7rem;
  background: var(--border);
}

div { min-width: 0; padding: 0.4rem 0.8rem; background: var(--card) }
dt { color: var(--muted-foreground); font-size: 0.75rem; font-weight: 600 }
dd { margin: 0; line-height: 1.25 }
strong { font-size: 1.25rem; font-variant-numeric: tabular-nums }
small { color: var(--muted-foreground); font-size: 0.8rem; white-space: nowrap }
small::before { content: "·"; margin: 0 0.4rem 0 0.15rem }
.bad strong { color: var(--destructive) }

@media (width < 75rem) {
  small { display: block }
  small::before { content: none }
}

@media (width < 40rem) {
  .figures { grid-template-columns: repeat(3, 1fr) }
  div { padding: 0.35rem 0.55rem }
  strong { font-size: 1.05rem }
  small { font-size: 0.7rem }
}
