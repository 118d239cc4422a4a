.plan {
  position: relative;
  height: clamp(35rem, 100dvh - 10.75rem, 46rem);
}

.ward {
  border-radius: 0.7rem;
  background: color-mix(in oklab, var(--ward) 16%, var(--background));
}

.ward h2 {
  margin: 0;
  padding: 0.2rem 0.7rem;
  color: light-dark(var(--ward), color-mix(in oklab, var(--ward) 45%, white));
  font-size: 0.8rem;
  font-weight: 700;
  letter-spacing: 0.06em;
  line-height: 1.2rem;
  text-transform: uppercase;
}

.ward small {
  color: var(--foreground);
  font-size: 0.75rem;
  font-weight: 400;
  letter-spacing: 0;
  text-transform: none;
  opacity: 0.8;
}

.room {
  border: 1.5px solid color-mix(in oklab, var(--foreground) 22%, transparent);
  border-radius: 0.45rem;
  background: var(--card);
}

.room[data-kind="isolation"] { border: 3px double light-dark(#c79500, #d9b23a) }
.room[data-kind="isolation"] header { margin: -1.5px }

.room header {
  display: flex;
  align-items: center;
  justify-content: space-between;
  height: 1.5rem;
  padding-left: 0.4rem;
}

.room h3 {
  display: flex;
  gap: 0.25rem;
  align-items: center;
  margin: 0;
  font-size: 0.75rem;
  white-space: nowrap;
}

.room h3 small { color: var(--muted-foreground); font-size: inherit; font-weight: 400 }
.room :global(svg) { flex: none; width: 0.85rem; height: 0.85rem }

.room.closed { border-color: var(--foreground); background: var(--accent) }
.room.infected { border-color: var(--destructive); box-shadow: 0 0 0 1px var(--destructive) }
.room.infected:not(.closed) { background: var(--destructive-soft) }

.door {
  display: grid;
  flex: none;
  place-items: center;
  width: 1.75rem;
  height: 1.5rem;
  min-height: 0;
  padding: 0;
  border-radius: 0.3rem;
  color: var(--muted-foreground);
}

.door:hover { background: var(--accent); color: var(--foreground) }
.closed .door { background: var(--foreground); color: var(--background) }

/* This goes in the aisle between a bay's two rows of beds. */
.sign {
  position: absolute;
  inset: 53% 0 auto;
  display: flex;
  gap: 0.2rem;
  justify-content: center;
  margin: 0;
}

.sign span {
  display: flex;
  gap: 0.2rem;
  align-items: center;
  padding: 0 0.35rem;
  border-radius: 0.25rem;
  background: var(--foreground);
  color: var(--background);
  font-size: 0.7rem;
  font-weight: 700;
  line-height: 1.1rem;
}

.sign .bug { background: var(--destructive) }

.piece {
  position: absolute;
  display: flex;
  translate: -50% -50%;
  pointer-events: none;
  transition: left 0.7s ease-in-out, top 0.7s ease-in-out, scale 0.4s ease-out;

  @starting-style { scale: 0 }
}

@media (width < 40rem) {
  .plan { height: 33rem }
  .room header { height: 1.35rem; padding-left: 0.25rem }
  .door { height: 1.35rem }
  .piece { --token-size: 1.9rem; margin-left: 0.1rem }
  .room h3 { font-size: 0.68rem }
  .room h3 small, .sign :global(svg) { display: none }
  .sign span { padding: 0 0.15rem; font-size: 0.58rem }
}

@media (prefers-reduced-motion: reduce) {
  .piece { transition: none }
}
