.heard {
  fill: var(--bell);
  stroke: var(--bell);
  stroke-width: 2.5;
  transition: fill var(--step), fill-opacity var(--step), stroke var(--step);
}

.earshot {
  fill: #fffbd0;
  fill-opacity: 0.035;
  stroke: var(--bell);
  stroke-opacity: 0.35;
  stroke-width: 1.5;
  animation: appear 250ms;
}

.earshot circle:last-child { fill-opacity: 0.1; stroke-opacity: 0.8; stroke-width: 2.5; }
.shadows { fill: #22304a; stroke: #22304a; opacity: 0.2; animation: appear 250ms; }

@keyframes appear {
  from { opacity: 0; }
}
