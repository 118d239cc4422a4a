.score { --tone: var(--warning); display: grid; gap: 0.3rem }
.score.all { --tone: var(--success) }
.score strong { color: var(--tone); font-size: 1.5rem; line-height: 1 }
.pips { display: flex; gap: 3px }

.pips span {
  flex: 1;
  height: 6px;
  border-radius: 3px;
  background: var(--accent);
  transition: background 0.4s;
}

.pips .filled { background: var(--success-mark) }
ul { --token-size: 1.85rem; display: grid; gap: 0.3rem }
li { display: flex; gap: 0.55rem; align-items: center; font-size: 0.85rem }
.needs { flex: 1 }
.uncounted strong { color: var(--foreground) }
.left-out { color: var(--warning); font-size: 0.85rem; line-height: 1.4 }
