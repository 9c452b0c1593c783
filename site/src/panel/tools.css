.tools { display: flex; gap: 0.5rem; }
button { flex: 1; padding-inline: 0.4rem; }

@media (orientation: portrait) {
  .tools { order: -1; }
}
