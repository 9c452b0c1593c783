.pastures { width: 54rem; }
.total { margin: 0; color: var(--faded-ink); }

ol {
  display: grid;
  grid-template-columns: repeat(auto-fill, minmax(clamp(8rem, 22%, 12rem), 1fr));
  gap: 0.4rem;
  padding: 0;
  list-style: none;
}

li { margin: 0; }

li button {
  display: grid;
  gap: 0.25rem;
  width: 100%;
  padding: 0.4rem;
  border-radius: 0.7rem;
  font-size: 0.875rem;
}

li button:hover { background: var(--paper-dark); }
li button[aria-current] { background: white; box-shadow: inset 0 0 0 2px var(--ink); }

svg {
  width: 100%;
  height: auto;
  border-radius: 0.4rem;
  background: linear-gradient(#cfcb7c, #a1b764);
  stroke-linecap: round;
  stroke-linejoin: round;
}

.piece { fill: var(--farm); stroke: white; stroke-width: 7; }
.result { display: flex; align-items: center; justify-content: space-between; font-size: 1.2rem; }
small { color: var(--faded-ink); font-size: 0.75rem; }

h3 { margin: 0 0 0.4rem; font: 700 1.2rem var(--font-heading); }
.your-herds p { margin: 0; color: var(--faded-ink); }
