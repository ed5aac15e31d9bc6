.air { fill: #d3efff; transition: fill 0.3s; }
.air.indoors { fill: #fff0d4; }

.glow { fill: var(--sun); stroke: var(--ink); stroke-width: 2; }
.rays { fill: none; stroke: #ffb400; stroke-width: 11; stroke-dasharray: 2.5 7.5; }
.socket { fill: #b4b8bf; stroke: var(--ink); stroke-width: 2; }
.cloud { fill: white; stroke: var(--ink); stroke-width: 2; stroke-linejoin: round; }
.rain { stroke: #7cc1ee; stroke-width: 3; stroke-linecap: round; stroke-dasharray: 12 58; }

.eye { fill: white; stroke: var(--ink); stroke-width: 2; }
.pupil { fill: var(--ink); }
.cheek { fill: #ff5d7a; opacity: 0.55; }
.mouth { fill: none; stroke: var(--ink); stroke-width: 4; stroke-linecap: round; transition: d 0.3s; }

@media (prefers-reduced-motion: no-preference) {
  .rain { animation: fall 0.9s linear infinite; }
}

@keyframes fall {
  to { stroke-dashoffset: -70; }
}
