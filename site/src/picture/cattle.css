.cow { cursor: pointer; transition: translate var(--step) linear; }
.target { fill: transparent; }

.outdoors,
.indoors { transition: opacity 200ms 200ms, visibility 200ms 200ms; }

.faces-left { --facing: -1; }
.outdoors { scale: var(--facing, 1) 1; }

.home .outdoors,
.cow:not(.home) .indoors {
  visibility: hidden;
  opacity: 0;
}

.thought { pointer-events: none; }
.thought > path { fill: white; stroke: var(--faded-ink); }
.thought text { fill: var(--faded-ink); font-size: 16px; font-weight: 700; text-anchor: middle; }

.suggestion {
  fill: white;
  stroke: var(--ink);
  stroke-width: 2;
  pointer-events: none;
  animation: beckon 500ms ease-in-out infinite alternate;
}

.worn { pointer-events: none; transition: translate var(--step) linear; }
.swing { scale: 1.15; }
.halo {
  fill: none;
  stroke: var(--bell);
  stroke-width: 3;
  opacity: 0;
  transform-origin: 0 15px;
  animation: ring-out 2.4s ease-out infinite;
}

.held { transition: translate 200ms ease-out; }
.held .swing { scale: 1.45; filter: drop-shadow(0 0 2px white) drop-shadow(0 0 3px white); }

.held .swing,
.ringing .swing { animation: swing var(--step) ease-in-out infinite alternate; }

@keyframes swing {
  from { rotate: -14deg; }
  to { rotate: 14deg; }
}

@keyframes ring-out {
  from { opacity: 0.9; scale: 0.5; }
  60%, to { opacity: 0; scale: 1.6; }
}

@keyframes beckon {
  to { translate: 0 -6px; }
}
