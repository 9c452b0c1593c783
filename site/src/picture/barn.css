text { text-anchor: middle; font-weight: 700; }
.roof { stroke: var(--farm); }
.name { fill: #fff6dc; font-family: var(--font-heading); font-size: 14px; }
.stall { fill: #c4ab8a; font-size: 22px; }
