.tape { display: block; width: 100%; max-width: 15rem; height: 1.875rem; border-radius: 0.3rem; background: var(--sun); }
.mark { stroke: var(--ink); stroke-width: 1; }
.pointer { fill: var(--alarm); stroke: var(--alarm); stroke-width: 2.5; }
text { fill: var(--ink); font-size: 11px; font-weight: 700; text-anchor: middle; }
