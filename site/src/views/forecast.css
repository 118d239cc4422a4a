.score { --tone: var(--warning); display: grid; gap: 0.3rem }
.score.all { --tone: var(--success) }
.score strong { color: var(--tone); font-size: 1.5rem; line-height: 1 }
.pips { display: flex; gap: 3px }

.pips span {
  flex: 1;
  height: 6px;
  border-radius: 3px;
  background: var(--accent);
  transition: background 0.4s;
}

.pips .filled { background: var(--success-mark) }
ul { --token-size: 1.85rem; display: grid; gap: 0.3rem }
.row { display: flex; gap: 0.55rem; align-items: center; font-size: 0.85rem }

button.row {
  width: 100%;
  padding: 0.3rem 0.4rem;
  border: 1px solid var(--border);
  border-radius: 0.55rem;
  text-align: start;
}

button.row:hover { background: var(--muted) }
button.row[aria-pressed="true"] { border-color: var(--ring); background: var(--selected) }
.needs { flex: 1 }
.uncounted strong { color: var(--foreground) }
.left-out { color: var(--warning); font-size: 0.85rem; line-height: 1.4 }
