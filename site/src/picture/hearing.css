.heard {
  fill: var(--bell);
  stroke: var(--bell);
  stroke-width: 2.5;
  transition: fill var(--step), fill-opacity var(--step), stroke var(--step);
}

.earshot {
  fill: color-mix(in srgb, var(--bell) 22%, white);
  fill-opacity: 0.11;
  stroke: var(--bell);
  stroke-opacity: 0.45;
  stroke-width: 1.5;
  animation: appear 250ms;
}

.earshot circle:last-child { fill-opacity: 0.26; stroke-opacity: 0.9; stroke-width: 3; }

@keyframes appear {
  from { opacity: 0; }
}
