.debrief { width: min(34rem, 100vw - 1.5rem) }
hgroup p { margin: 0; color: var(--muted-foreground) }
h2 { margin: 0; font-size: 1.4rem; outline: none }
.badge { font-size: inherit }
.plain-score { padding: 0 0.45rem }
footer { flex-wrap: wrap }
