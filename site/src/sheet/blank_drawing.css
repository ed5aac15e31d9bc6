svg { display: block; width: 100%; height: auto; }
rect, .notched { fill: #eef1f6; stroke: var(--ink); stroke-width: 2; }
.fold { fill: none; stroke: var(--ink); stroke-width: 1.5; stroke-dasharray: 12 4 2 4; }
.dimension { fill: none; stroke: var(--ink); stroke-width: 1.2; }

text { fill: var(--ink); font-size: 16px; font-weight: 700; text-anchor: middle; }
.letter, .size { font-size: 20px; }
