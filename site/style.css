@import "stet/look";

@palette { color: #0b7285; gray: cool }

:root {
  --font-size: 14px;
  --ward: #5b6675;
}

/* Anything that belongs to a specialty takes its color from --ward. */
[data-ward="medical"] { --ward: #1f63c6 }
[data-ward="surgical"] { --ward: #7c3fc4 }
[data-ward="cardiac"] { --ward: #c42a5c }

.app {
  min-height: 100dvh;
  background: light-dark(#eef3f5, #0e151a);
}

main {
  display: grid;
  grid-template: ". floor ." auto / 16rem minmax(0, 1fr) 20.5rem;
  gap: 0.75rem;
  align-items: start;
  max-width: 96rem;
  margin: 0 auto;
  padding: 0.75rem 1rem 2rem;
}

.floor { grid-area: floor }
