.debrief { width: min(34rem, 100vw - 1.5rem) }
hgroup p { margin: 0; color: var(--muted-foreground) }
h2 { margin: 0; font-size: 1.4rem; outline: none }
.badge { font-size: inherit }
.plain-score { padding: 0 0.45rem }
footer { flex-wrap: wrap }

/* On a phone the labels wrap as far as they must, to leave room for the longest waits. */
@media (width < 40rem) {
  .debrief { padding-inline: 1rem }
  .badge { margin-inline: 0 }
  .debrief :global(:is(th, td):first-child) { min-width: 0; white-space: normal }
}
