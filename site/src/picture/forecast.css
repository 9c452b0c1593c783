.forecast { pointer-events: none; }

.way { --color: var(--farm); fill: var(--color); stroke: var(--ink); stroke-width: 1; }
polyline { fill: none; }
.edge { stroke-width: 4.5; }
.line { stroke: var(--color); stroke-width: 3; }

.belled { --color: var(--bell); stroke: white; stroke-width: 1.5; }
.belled .edge { stroke-width: 8.5; }
.belled .line { stroke-width: 6; stroke-dasharray: 6 9; animation: march 600ms linear infinite; }

.departure { scale: var(--facing, 1) 1; }
.faces-left { --facing: -1; }

.arrival { filter: drop-shadow(0 1px 2px #3b2a1e99); }
.staying rect { fill: var(--paper); stroke: var(--faded-ink); }
.staying text { fill: var(--ink); font-size: 13px; font-weight: 700; text-anchor: middle; }

@keyframes march {
  to { stroke-dashoffset: -15; }
}
