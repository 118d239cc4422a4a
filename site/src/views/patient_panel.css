.patient { outline: none }

/* scrolling.stet scrolls to these two. The heading's margin clears the top bar at its tallest,
   which is two rows on a touch screen. */
#panel-heading { scroll-margin-top: 8rem }
.patient :global(#panel-answer) { scroll-margin-bottom: 1rem }

header { display: flex; gap: 0.7rem; align-items: center }
hgroup { display: block; flex: 1; margin: 0 }
.options { display: grid; gap: 0.45rem }

.verdict {
  padding: 0.55rem 0.65rem;
  border-radius: 0.5rem;
  background: var(--secondary);
  font-size: 0.9rem;
}

.empty-beds { font-size: 0.9rem }
.contact { display: flex; gap: 0.35rem; align-items: center; font-size: 0.85rem }
.contact :global(svg) { flex: none }

.target {
  display: flex;
  gap: 0.5rem;
  justify-content: space-between;
  font-size: 0.85rem;
  font-weight: 600;
}
