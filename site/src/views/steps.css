.steps { --token-size: 1.85rem; display: grid; gap: 0.3rem }
li { display: flex; gap: 0.45rem; align-items: center; font-size: 0.9rem }
.step-number { width: 0.6rem; color: var(--muted-foreground); font-size: 0.8rem; font-weight: 700 }
.route { white-space: nowrap }
small { margin-left: auto; color: var(--muted-foreground); font-size: 0.75rem; text-align: end }
