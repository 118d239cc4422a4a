.bed {
  --edge: color-mix(in oklab, var(--foreground) 14%, transparent);

  position: absolute;
  display: flex;
  flex-direction: column;
  gap: 0;
  align-items: flex-end;
  justify-content: center;
  min-height: 0;
  padding: 0 0.35rem;
  border: 1px solid var(--edge);
  border-radius: 0.3rem 0.55rem 0.55rem 0.3rem;
  background: var(--secondary);
  font-size: 0.7rem;
  line-height: 1.25;
  white-space: nowrap;
}

/* This is the pillow. */
.bed::before {
  content: "";
  position: absolute;
  inset: 16% auto 16% 4%;
  width: 17%;
  border: 1px solid var(--edge);
  border-radius: 0.35rem;
  background: var(--card);
}

.bed > span { position: relative }
.bed:hover { --edge: var(--input) }
.name { color: var(--muted-foreground) }
.state { font-weight: 650 }
.clean { --edge: var(--success-mark); background: var(--success-soft); color: var(--success) }

.dirty {
  --edge: var(--warning-mark);

  background: repeating-linear-gradient(
    -45deg,
    var(--warning-soft) 0 6px,
    color-mix(in oklab, var(--warning-mark) 16%, var(--warning-soft)) 6px 12px
  );
  color: var(--warning);
}

.clean.unsuitable { background: var(--card) }
.unsuitable .note { color: var(--foreground) }
.bed[aria-pressed="true"] { background: var(--selected); box-shadow: 0 0 0 2.5px var(--foreground) }
.cleaning::before { content: none }
.bed .mop { position: absolute; left: 7%; display: flex; font-size: 1.1rem }
.leaving { color: var(--muted-foreground); text-align: right }
.leaving span { display: block; font-weight: 650 }
.leaving.late { color: var(--destructive) }

@media (width < 40rem) {
  .bed { padding: 0 0.15rem; font-size: 0.6rem }
  .bed:is(.clean, .dirty)::before, .bed .mop { display: none }
  .leaving { font-size: 0.55rem }
}
