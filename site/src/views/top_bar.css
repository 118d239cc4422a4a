.top-bar {
  position: sticky;
  top: 0;
  z-index: 5;
  display: flex;
  flex-wrap: wrap;
  gap: 0.4rem 1.25rem;
  align-items: center;
  padding: 0.6rem 1rem;
  background: #0d3440;
  color: white;
}

h1, .clock, .controls { display: flex; gap: 0.5rem; align-items: center; margin: 0 }
h1 { font-size: 1.15rem; white-space: nowrap }
h1 :global(svg) { width: 1.5rem; height: 1.5rem; color: #7fe0d2 }
.clock { min-width: 10.5rem; color: #c4dde3 }
.clock :global(svg) { color: #ffd978 }
.clock strong { color: white; font-size: 1.45rem; font-variant-numeric: tabular-nums }

button { border-color: #fff3; background: #fff1; color: white; box-shadow: none }
button:hover:enabled { background: #fff3 }
button:focus-visible { outline-color: white }
.run { min-width: 5.75rem; background: #7fe0d2; color: #06252e }
.run:hover:enabled { background: #a9eee4 }

.news {
  flex: 1 1 10rem;
  min-width: 0;
  margin: 0;
  overflow: hidden;
  color: #c4dde3;
  font-size: 0.85rem;
  text-overflow: ellipsis;
  white-space: nowrap;
}

.progress {
  position: absolute;
  inset: auto auto 0 0;
  height: 3px;
  background: #7fe0d2;
  transition: width 0.2s linear;
}
