.bed {
  --edge: color-mix(in oklab, var(--foreground) 14%, transparent);
  --sheet: var(--secondary);

  position: absolute;
  display: flex;
  flex-direction: column;
  gap: 0;
  align-items: flex-end;
  justify-content: center;
  min-height: 0;
  padding: 0 0.35rem;
  border: 1px solid var(--edge);
  border-radius: 0.3rem 0.55rem 0.55rem 0.3rem;
  background: var(--sheet);
  font-size: 0.7rem;
  line-height: 1.25;
  white-space: nowrap;
}

/* This is the pillow. */
.bed::before {
  content: "";
  position: absolute;
  inset: 16% auto 16% 4%;
  width: 17%;
  border: 1px solid var(--edge);
  border-radius: 0.35rem;
  background: var(--card);
}

/* Arrows pass behind the words on a bed. */
.bed > span { position: relative; z-index: 1; border-radius: 0.15rem; background: var(--sheet) }

.bed:hover { --edge: var(--input) }
.name { color: var(--muted-foreground) }
.state { font-weight: 650 }
.clean { --edge: var(--success-mark); --sheet: var(--success-soft); color: var(--success) }

.dirty {
  --edge: var(--warning-mark);
  --sheet: var(--warning-soft);

  background: repeating-linear-gradient(
    -45deg,
    var(--warning-soft) 0 6px,
    color-mix(in oklab, var(--warning-mark) 16%, var(--warning-soft)) 6px 12px
  );
  color: var(--warning);
}

.clean.unsuitable { --sheet: var(--card) }
.unsuitable .note { color: var(--foreground) }

.bed[aria-pressed="true"] {
  --sheet: var(--selected);

  background: var(--sheet);
  box-shadow: 0 0 0 2.5px var(--foreground);
}

.cleaning::before { content: none }
.bed .mop { position: absolute; left: 7%; display: flex; background: none; font-size: 1.1rem }
.leaving { color: var(--muted-foreground); text-align: right }
.leaving span { display: block; font-weight: 650 }
.leaving.late { color: var(--destructive) }

@media (width < 40rem) {
  .bed { padding: 0 0.15rem; font-size: 0.6rem }
  .bed:is(.clean, .dirty)::before, .bed .mop { display: none }
  .leaving { font-size: 0.55rem }
}
