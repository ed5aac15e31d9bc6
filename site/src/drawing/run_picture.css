.run { display: block; width: 100%; height: auto; }
.object, rect, circle { stroke: var(--ink); stroke-width: 2; stroke-linejoin: round; }
text { fill: var(--ink); font-size: 16px; font-weight: 700; }
