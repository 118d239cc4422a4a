.top-bar {
  position: sticky;
  top: 0;
  z-index: 5;
  display: flex;
  flex-wrap: wrap;
  gap: 0.4rem 1.25rem;
  align-items: center;
  padding: 0.6rem 1rem;
  background: #0d3440;
  color: white;
}

h1, .clock, .controls { display: flex; gap: 0.5rem; align-items: center; margin: 0 }
h1 { font-size: 1.15rem; white-space: nowrap }
h1 :global(svg) { width: 1.5rem; height: 1.5rem; color: #7fe0d2 }
.clock { min-width: 10.5rem; color: #c4dde3 }
.clock :global(svg) { color: #ffd978 }
.clock strong { color: white; font-size: 1.45rem; font-variant-numeric: tabular-nums }

button { border-color: #fff3; background: #fff1; color: white; box-shadow: none }
button:hover:enabled { background: #fff3 }
button:focus-visible { outline-color: white }
.run { min-width: 5.75rem; background: #7fe0d2; color: #06252e }
.run:hover:enabled { background: #a9eee4 }

.news {
  flex: 1 1 10rem;
  min-width: 0;
  margin: 0;
  overflow: hidden;
  color: #c4dde3;
  font-size: 0.85rem;
  text-overflow: ellipsis;
  white-space: nowrap;
}

.progress {
  position: absolute;
  inset: auto auto 0 0;
  height: 3px;
  background: #7fe0d2;
  transition: width 0.2s linear;
}

@media (width < 56rem) {
  .top-bar {
    display: grid;
    grid-template-columns: auto minmax(0, 1fr) auto;
    gap: 0.3rem 0.6rem;
    padding: 0.4rem 0.6rem 0.55rem;
  }

  h1 { font-size: 1rem }
  .clock { gap: 0.3rem; min-width: 0; font-size: 0.8rem }
  .clock strong { font-size: 1.15rem }
  .controls { grid-row: 2; gap: 0.3rem }
  .extras { grid-area: 1 / 3 }
  .run { min-width: 0 }

  .news {
    grid-area: 2 / 2 / auto / -1;
    max-height: 2.5em;
    font-size: 0.75rem;
    line-height: 1.25;
    white-space: normal;
  }
}

@media (width < 40rem) {
  .clock :global(svg) { display: none }
  .clock { flex-wrap: wrap; gap: 0 0.3rem; line-height: 1.1 }
}
