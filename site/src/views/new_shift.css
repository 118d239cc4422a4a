.new-shift { width: min(33rem, 100vw - 1.5rem) }
fieldset { display: grid; gap: 0.45rem; margin: 0; padding: 0; border: 0 }

.scenario {
  display: flex;
  gap: 0.7rem;
  align-items: center;
  padding: 0.6rem 0.75rem;
  border: 1px solid var(--border);
  border-radius: 0.55rem;
  cursor: pointer;
}

.scenario:has(:checked) { border-color: var(--ring); background: var(--selected) }
.scenario small { display: block; color: var(--muted-foreground) }
.day { display: flex; gap: 0.5rem; align-items: end }
.day label { flex: 1 }
