.offer {
  display: grid;
  grid-template-columns: auto auto;
  gap: 0.5rem;
  padding: 0.6rem;
  border: 1px solid var(--rule);
  border-radius: 0.5rem;
}

p { grid-column: 1 / -1; margin: 0; font-size: 0.875rem; }
button { padding-inline: 0.4rem; }

@media (orientation: portrait) {
  .offer { order: -1; }
}
