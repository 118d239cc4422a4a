.token {
  position: relative;
  display: inline-grid;
  flex: none;
  place-items: center;
  width: var(--token-size, 2.35rem);
  height: var(--token-size, 2.35rem);
  border-radius: 22%;
  background: var(--ward);
  color: white;
  font-size: calc(var(--token-size, 2.35rem) * 0.33);
  font-weight: 700;
  letter-spacing: -0.02em;
  line-height: 1;
  box-shadow: inset 0 -2px 0 #0003, 0 1px 2px #0004;
}

.token[data-sex="female"] { border-radius: 50% }

.need, .asleep {
  position: absolute;
  right: var(--badge-side, -16%);
  display: grid;
  place-items: center;
  width: 48%;
  height: 48%;
  border-radius: 50%;
  box-shadow: 0 0 0 1.5px var(--card);
}

.need { top: var(--badge-end, -16%); background: #1f2933 }
.need:has(.isolation) { background: #ffd23f; color: #1f2933 }
.asleep { bottom: var(--badge-end, -16%); background: #312e81; color: #fde68a }
.token :global(svg) { width: 76%; height: 76%; stroke-width: 2.5 }
