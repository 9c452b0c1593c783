ul { margin: 0 -0.5rem; padding: 0; list-style: none; }
li { margin: 0; }

button {
  display: flex;
  align-items: center;
  gap: 0.45rem;
  width: 100%;
  min-height: 1.95rem;
  padding: 0 0.5rem;
  border-radius: 0.5rem;
  font-size: 0.875rem;
  white-space: nowrap;
}

button:hover { background: var(--paper-dark); }
button[aria-pressed="true"] { background: white; box-shadow: inset 0 0 0 2px var(--ink); }

.ear-tag {
  flex: none;
  width: 1.45rem;
  border-radius: 0.2rem 0.2rem 0.45rem 0.45rem;
  background: var(--farm);
  color: var(--on-farm);
  font-weight: 700;
  line-height: 1.4rem;
  text-align: center;
}

.doing { margin-right: auto; color: var(--faded-ink); }
.bell-icon { flex: none; width: 1.5rem; height: 1.5rem; stroke-linecap: round; }

@media (pointer: coarse) {
  button { min-height: 2.6rem; }
}
