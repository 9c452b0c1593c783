.edelweiss { display: inline-flex; gap: 0.15em; }
svg { width: 1em; height: 1em; fill: var(--paper); }
.ground { fill: var(--rule); }

.earned { fill: white; }
.earned .ground { fill: #3f6b45; }
.earned .heart { stroke: #e9b92b; stroke-width: 4.2; stroke-linecap: round; }
