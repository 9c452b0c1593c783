.help { width: 48rem; }

.topics {
  display: grid;
  grid-template-columns: repeat(auto-fit, minmax(min(17rem, 100%), 1fr));
  gap: 1rem 2rem;
}

h3 { margin: 0 0 0.2rem; color: #a4482a; font: 700 1.1rem var(--font-heading); }
section p { margin: 0 0 0.4rem; font-size: 0.9rem; }

.reaches { display: flex; flex-wrap: wrap; gap: 0 0.5rem; margin: 0; padding: 0; font-size: 0.72rem; }
.reaches li { display: flex; align-items: center; margin: 0; }
