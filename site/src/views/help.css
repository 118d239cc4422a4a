.help { width: min(66rem, 100vw - 1.5rem) }
h2 { outline: none }
h3 { margin: 0 0 0.4rem; font-size: 0.95rem }

.parts {
  display: grid;
  grid-template-columns: repeat(auto-fit, minmax(min(21rem, 100%), 1fr));
  gap: 1rem 1.5rem;
}

ul { display: grid; gap: 0.35rem; margin: 0; padding-left: 1.1rem; font-size: 0.9rem }
li { margin: 0 }
