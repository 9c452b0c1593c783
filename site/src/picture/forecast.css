.route {
  fill: none;
  stroke: var(--bell);
  stroke-width: 5;
  stroke-dasharray: 5 10;
  animation: march 600ms linear infinite;
}

/* Routes often share a trail, so each keeps to its own side of it. */
.route.bell-middle { translate: 0 -6px; }
.route.bell-little { translate: 0 6px; }

.arrival { pointer-events: none; filter: drop-shadow(0 1px 2px #3b2a1e99); }

@keyframes march {
  to { stroke-dashoffset: -15; }
}
