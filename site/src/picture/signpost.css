text { fill: var(--ink); font: 700 13px var(--font-heading); text-anchor: middle; }
.nobody { fill: var(--faded-ink); font: italic 12px var(--font-heading); }
.notice { fill: #6b4526; }
.for-now { fill: #fff6dc; font-size: 12px; }
