/* Whatever has a z-index lies over the arrows. The height leaves room for two lines of the key. */
.plan {
  position: relative;
  height: clamp(35rem, 100dvh - 11.75rem, 46rem);
  isolation: isolate;
}

.ward {
  border-radius: 0.7rem;
  background: color-mix(in oklab, var(--ward) 16%, var(--background));
}

.ward h2 {
  margin: 0;
  padding: 0.2rem 0.7rem;
  color: light-dark(var(--ward), color-mix(in oklab, var(--ward) 45%, white));
  font-size: 0.8rem;
  font-weight: 700;
  letter-spacing: 0.06em;
  line-height: 1.2rem;
  text-transform: uppercase;
}

.ward small {
  color: var(--foreground);
  font-size: 0.75rem;
  font-weight: 400;
  letter-spacing: 0;
  text-transform: none;
  opacity: 0.8;
}

.room {
  --floor: var(--card);

  border: 1.5px solid color-mix(in oklab, var(--foreground) 22%, transparent);
  border-radius: 0.45rem;
  background: var(--floor);
}

.room[data-kind="isolation"] { border: 3px double light-dark(#c79500, #d9b23a) }
.room[data-kind="isolation"] header { margin: -1.5px }

.room header {
  display: flex;
  align-items: center;
  justify-content: space-between;
  height: 1.5rem;
  padding-left: 0.4rem;
}

.room h3 {
  display: flex;
  gap: 0.25rem;
  align-items: center;
  margin: 0;
  font-size: 0.75rem;
  white-space: nowrap;
}

.room h3 small { color: var(--muted-foreground); font-size: inherit; font-weight: 400 }
.room :global(svg) { flex: none; width: 0.85rem; height: 0.85rem }

.room.closed { --floor: var(--accent); border-color: var(--foreground) }
.room.infected { border-color: var(--destructive); box-shadow: 0 0 0 1px var(--destructive) }
.room.infected:not(.closed) { --floor: var(--destructive-soft) }

.door {
  display: grid;
  flex: 0 1 auto;
  place-items: center;
  width: 1.75rem;
  min-width: 0;
  height: 1.5rem;
  min-height: 0;
  padding: 0;
  border-radius: 0.3rem;
  color: var(--muted-foreground);
}

.door:hover { background: var(--accent); color: var(--foreground) }
.closed .door { background: var(--foreground); color: var(--background) }

/* This goes in the aisle between a bay's two rows of beds. */
.sign {
  position: absolute;
  inset: 53% 0 auto;
  z-index: 2;
  display: flex;
  gap: 0.2rem;
  justify-content: center;
  margin: 0;
}

.sign span {
  display: flex;
  gap: 0.2rem;
  align-items: center;
  padding: 0 0.35rem;
  border-radius: 0.25rem;
  background: var(--foreground);
  color: var(--background);
  font-size: 0.7rem;
  font-weight: 700;
  line-height: 1.1rem;
}

.sign .bug { background: var(--destructive) }

.piece {
  position: absolute;
  z-index: 1;
  display: flex;
  translate: -50% -50%;
  pointer-events: none;
  transition: left 0.7s ease-in-out, top 0.7s ease-in-out, scale 0.4s ease-out;

  @starting-style { scale: 0 }
}

@media (width < 40rem) {
  .plan { height: 38rem }
  .room header { padding-left: 0.25rem }
  .door { width: 1.5rem }
  .piece { --token-size: min(1.9rem, 7.5vw); margin-left: 0.1rem }
  .room h3 { font-size: 0.68rem }

  /* A token's badges go above and below it, since the bed's note is close by its side. */
  .piece { --badge-side: 0%; --badge-end: -24% }

  /* A narrow bay has no room for "women" beside its name. Arrows pass behind them both. */
  .room[data-kind="bay"] h3 {
    z-index: 1;
    flex-direction: column;
    gap: 0;
    align-items: start;
    background: var(--floor);
    line-height: 1;
  }

  .sign :global(svg) { display: none }
  .sign span { padding: 0 0.15rem; font-size: 0.58rem }
}

@media (prefers-reduced-motion: reduce) {
  .piece { transition: none }
}
