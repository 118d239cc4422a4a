.booked { --ink: light-dark(#475569, #a8b5c6); --on-ink: light-dark(white, #0e151a) }
.proposed { --ink: light-dark(#0b7285, #7fe0d2); --on-ink: light-dark(white, #06252e) }

.arrows {
  position: absolute;
  inset: 0;
  width: 100%;
  height: 100%;
  overflow: visible;
  pointer-events: none;
}

.halo, .line { fill: none; stroke-linecap: round; vector-effect: non-scaling-stroke }
.halo { stroke: var(--card); stroke-width: 6px; opacity: 0.7 }
.line { stroke: var(--ink); stroke-width: 3px }
.booked .line { stroke-dasharray: 2 6 }

.tag {
  position: absolute;
  z-index: 1;
  border-radius: 0.3rem 0.55rem 0.55rem 0.3rem;
  outline: 2.5px solid var(--ink);
  pointer-events: none;
}

.tag.booked { outline-style: dashed; outline-width: 2px }

.tag span {
  position: absolute;
  bottom: -0.8rem;
  right: 0.3rem;
  padding: 0 0.4rem;
  border-radius: 1rem;
  background: var(--ink);
  color: var(--on-ink);
  font-size: 0.7rem;
  font-weight: 600;
  line-height: 1rem;
  white-space: nowrap;
}

.tag b { font-weight: 800 }
.tag b::after { content: "· " }

/* On a phone, "kept for W71" has to fit under its own bed. */
@media (width < 40rem) {
  .tag span {
    bottom: -0.65rem;
    right: 50%;
    translate: 50%;
    padding: 0 0.2rem;
    font-size: 0.58rem;
    line-height: 0.85rem;
  }
}
