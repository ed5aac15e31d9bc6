svg { display: block; width: 100%; height: auto; overflow: visible; }
.outline { fill: #dfe4ec; stroke: var(--ink); stroke-width: 2; stroke-linejoin: round; }
.dimension { fill: none; stroke: var(--outside); stroke-width: 1.2; }

text { font-size: 16px; font-weight: 700; text-anchor: middle; }
.letter { fill: var(--ink); font-size: 20px; }
.inside { fill: var(--inside); }
.outside { fill: var(--outside); }
