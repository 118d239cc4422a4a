@import "stet/look";

@palette { color: #0b7285; gray: cool }

:root {
  --font-size: 14px;
  --ward: #5b6675;
}

/* Anything that belongs to a specialty takes its color from --ward. */
[data-ward="medical"] { --ward: #1f63c6 }
[data-ward="surgical"] { --ward: #7c3fc4 }
[data-ward="cardiac"] { --ward: #c42a5c }

.app {
  min-height: 100dvh;
  background: light-dark(#eef3f5, #0e151a);
}

main {
  display: grid;
  grid-template:
    "figures figures figures" auto
    "demand  center  chains" auto
    / 16.5rem minmax(0, 1fr) 21rem;
  gap: 0.75rem;
  align-items: start;
  max-width: 96rem;
  margin: 0 auto;
  padding: 0.75rem 1rem 2rem;
}

.column { display: grid; gap: 0.75rem; align-content: start; min-width: 0 }
.demand { grid-area: demand }
.center { grid-area: center }
.chains { grid-area: chains }

.panel {
  display: grid;
  gap: 0.6rem;
  align-content: start;
  min-width: 0;
  padding: 0.8rem;
  border: 1px solid var(--border);
  border-radius: 0.7rem;
  background: var(--card);
}

.panel :is(h2, h3, p, ul, ol) { margin: 0 }
.panel :is(ul, ol) { padding: 0; list-style: none }
.panel h2 { font-size: 1rem }
.panel h2 small { color: var(--muted-foreground); font-size: 0.85rem; font-weight: 400 }
.hint { color: var(--muted-foreground); font-size: 0.85rem; line-height: 1.4 }

/* On a tablet, the two side columns become one. */
@media (width < 75rem) {
  main {
    grid-template:
      "figures figures" auto
      "center  queue" auto
      "center  chains" auto
      "center  forecast" 1fr
      / minmax(0, 1fr) 19.5rem;
  }

  .demand { display: contents }
  .queue { grid-area: queue }
  .forecast { grid-area: forecast }
}

/* On a phone the plan comes first, so that it stays still while the panels under it change. */
@media (width < 56rem) {
  main { display: flex; flex-direction: column; align-items: stretch; padding-inline: 0.5rem }
  .column { display: contents }
  .floor { order: -1 }
  .queue, .forecast, .chart { order: 1 }
  .figures, .waits, .log { order: 2 }
}

/* A table closes up on a phone, so that none of its columns has to be scrolled to. */
@media (width < 40rem) {
  .data-table table { min-width: 0; font-size: 0.85rem }
  .data-table :is(th, td) { padding-inline: 0.2rem }
}
