.cow { cursor: pointer; transition: translate var(--step) linear; }
.target { fill: transparent; }

.outdoors,
.indoors { transition: opacity 200ms 200ms, visibility 200ms 200ms; }

.faces-left { --facing: -1; }
.outdoors { scale: var(--facing, 1) 1; }

.home .outdoors,
.cow:not(.home) .indoors {
  visibility: hidden;
  opacity: 0;
}

.worn { pointer-events: none; transition: translate var(--step) linear; }
.swing { scale: 1.15; }
.halo { fill: white; opacity: 0; }

.held { transition: translate 200ms ease-out; }
.held .halo { opacity: 0.75; }
.held .swing { scale: 1.4; }

.held .swing,
.ringing .swing { animation: swing var(--step) ease-in-out infinite alternate; }

@keyframes swing {
  from { rotate: -14deg; }
  to { rotate: 14deg; }
}
