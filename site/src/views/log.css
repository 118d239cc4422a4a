ol { display: grid; gap: 0.3rem; max-height: 15rem; overflow-y: auto }

li {
  display: flex;
  gap: 0.6rem;
  color: var(--muted-foreground);
  font-size: 0.85rem;
  line-height: 1.35;
}

time { font-variant-numeric: tabular-nums }
.fresh { color: var(--foreground); font-weight: 600 }
