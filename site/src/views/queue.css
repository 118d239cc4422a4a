ul {
  display: grid;
  grid-template-columns: repeat(auto-fit, minmax(14rem, 1fr));
  gap: 0.4rem;
  outline: none;
}

ul:empty { display: none }

.waiter {
  position: relative;
  display: grid;
  grid-template-columns: auto 1fr;
  gap: 0.2rem 0.65rem;
  align-items: center;
  width: 100%;
  padding: 0.5rem;
  overflow: hidden;
  border: 1px solid var(--border);
  border-radius: 0.55rem;
  font-size: 0.85rem;
  text-align: start;
}

.waiter:hover { background: var(--muted) }
.waiter[aria-pressed="true"] { border-color: var(--ring); background: var(--selected) }
.waiter > :global(.token) { grid-row: span 2 }

.standing {
  display: flex;
  flex-wrap: wrap;
  gap: 0 0.3rem;
  align-items: center;
  justify-content: space-between;
}

.waited { color: var(--muted-foreground); font-variant-numeric: tabular-nums; white-space: nowrap }
.overdue .waited { color: var(--destructive); font-weight: 700 }

/* This grows along the bottom of the card, and is full at the four-hour target. */
.fuse { position: absolute; inset: auto auto 0 0; height: 3px; background: var(--warning-mark) }
.overdue .fuse { background: var(--destructive) }
