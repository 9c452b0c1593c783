dl {
  display: grid;
  grid-template-columns: repeat(3, 1fr);
  gap: 0;
  margin: 0;
  padding: 0.5rem 0;
  border-block: 1px solid var(--rule);
  text-align: center;
}

div { display: flex; flex-direction: column-reverse; }
dt { color: var(--faded-ink); font-size: 0.75rem; }
dd { margin: 0; font: 700 1.5rem/1.2 var(--font-heading); }
