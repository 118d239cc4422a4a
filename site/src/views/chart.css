.waiting { --line: var(--warning-mark) }
.beds { --line: var(--success-mark) }

header {
  display: flex;
  flex-wrap: wrap;
  gap: 0.25rem 1rem;
  align-items: baseline;
  justify-content: space-between;
}

.key { display: flex; gap: 0.9rem; font-size: 0.8rem }
.key span { display: flex; gap: 0.35rem; align-items: center }
.key span::before { content: ""; width: 0.9rem; height: 3px; background: var(--line) }
.key .waiting::before { height: 0.7rem; opacity: 0.6 }

.plot { position: relative; height: 7.5rem; margin: 0.4rem 0.3rem 1.2rem 1.3rem }
svg { display: block; width: 100%; height: 100%; overflow: visible }
path { fill: none; vector-effect: non-scaling-stroke }
path.waiting { fill: var(--line); fill-opacity: 0.35; stroke: var(--line) }
path.beds { stroke: var(--line); stroke-width: 2.5px }
.grid { stroke: var(--border) }
.now { stroke: var(--foreground); stroke-dasharray: 3 3 }
.night { fill: #6366f1; opacity: 0.1 }

.count, .hour {
  position: absolute;
  color: var(--muted-foreground);
  font-size: 0.7rem;
  line-height: 1;
}

.count { right: calc(100% + 0.4rem); translate: 0 50% }
.hour { top: calc(100% + 0.45rem); translate: -50% 0 }
