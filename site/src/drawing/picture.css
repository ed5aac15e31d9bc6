.picture { display: block; width: 100%; height: auto; }

.object { stroke: var(--ink); stroke-width: 2; stroke-linejoin: round; }
.metal { stroke: var(--ink); stroke-width: 2; stroke-linejoin: round; transition: fill 0.3s; }
.trouble { stroke: #ff3b30; stroke-width: 46; stroke-linecap: round; opacity: 0.55; }

.is-inside { color: var(--inside); }
.is-outside { color: var(--outside); }
.is-tape { color: var(--ink); }

.leader { stroke: currentColor; stroke-width: 1.5; stroke-dasharray: 4 3; }
.rule { stroke: currentColor; stroke-width: 3; }
circle, rect { fill: currentColor; }
text { fill: white; font-size: 16px; font-weight: 700; text-anchor: middle; }

.is-tape .rule { stroke-width: 14; }
.is-tape .blade { stroke: var(--sun); stroke-width: 11; }
.is-tape .marks { stroke: currentColor; stroke-width: 6; stroke-dasharray: 1.2 7; }
.is-tape rect { fill: var(--sun); stroke: currentColor; stroke-width: 1.5; }
.is-tape text { fill: currentColor; }
