@import "stet/look";

@palette { color: #0b7285; gray: cool }

:root {
  --font-size: 14px;
  --ward: #5b6675;
}

/* Anything that belongs to a specialty takes its color from --ward. */
[data-ward="medical"] { --ward: #1f63c6 }
[data-ward="surgical"] { --ward: #7c3fc4 }
[data-ward="cardiac"] { --ward: #c42a5c }

.app {
  min-height: 100dvh;
  background: light-dark(#eef3f5, #0e151a);
}

main {
  display: grid;
  grid-template:
    "figures figures figures" auto
    "demand  floor   chains" auto
    "demand  history chains" 1fr
    / 16.5rem minmax(0, 1fr) 21rem;
  gap: 0.75rem;
  align-items: start;
  max-width: 96rem;
  margin: 0 auto;
  padding: 0.75rem 1rem 2rem;
}

.floor { grid-area: floor }
.demand { grid-area: demand }
.chains { grid-area: chains }
.history { grid-area: history }
.demand, .chains, .history { display: grid; gap: 0.75rem; align-content: start; min-width: 0 }

.panel {
  display: grid;
  gap: 0.6rem;
  align-content: start;
  min-width: 0;
  padding: 0.8rem;
  border: 1px solid var(--border);
  border-radius: 0.7rem;
  background: var(--card);
}

.panel :is(h2, h3, p, ul, ol) { margin: 0 }
.panel :is(ul, ol) { padding: 0; list-style: none }
.panel h2 { font-size: 1rem }
.panel h2 small { color: var(--muted-foreground); font-size: 0.85rem; font-weight: 400 }
.hint { color: var(--muted-foreground); font-size: 0.85rem; line-height: 1.4 }
