.figure { stroke: var(--ink); stroke-width: 1.4; }
.coat { fill: var(--coat); }
.ear { fill: var(--patch); }
.patch { fill: var(--patch); stroke: none; }
.muzzle { fill: #f3bfb0; }
.horn { fill: #fff6dc; stroke-width: 1; }
.blanket { fill: var(--farm); }
.metal { fill: var(--bell); }
.legs { stroke-width: 5; }
.legs.far { opacity: 0.7; }

text {
  fill: var(--on-farm);
  stroke: none;
  font-weight: 700;
  text-anchor: middle;
}

/* A cow is mirrored to face left, so her number is mirrored back. */
.number {
  font-size: 17px;
  transform-origin: -4px 0;
  scale: var(--facing, 1) 1;
}

.head { translate: 22px -28px; transition: translate var(--step), rotate var(--step); }
.grazing .head { translate: 26px -3px; rotate: 14deg; }

.tag circle { fill: var(--farm); stroke: white; stroke-width: 2; }
.tag text { font-size: 14px; }

.walking { animation: bob calc(var(--step) / 2) ease-in-out infinite alternate; }
.walking .legs { animation: stride calc(var(--step) / 2) ease-in-out infinite alternate; }
.walking .legs.far { animation-direction: alternate-reverse; }

@keyframes bob {
  to { translate: 0 -2.5px; }
}

@keyframes stride {
  from { transform: skewX(-22deg); }
  to { transform: skewX(22deg); }
}
