.swatch { width: 2.5rem; height: 2.5rem; border: 2px solid var(--ink); border-radius: 50%; }
.shiny { background-image: linear-gradient(135deg, transparent 25%, #fff9 40%, transparent 58%); }
.edge { width: 3.5rem; stroke: var(--ink); stroke-width: 1.5; }
.emblem { width: 4rem; height: 4rem; margin-block: 1rem 0.5rem; stroke-width: 1.5; }

label { font-size: 1rem; font-weight: 700; }
input, textarea { min-height: 3.25rem; border: 2px solid var(--ink); background: white; font-size: 1.1rem; font-weight: 400; }
textarea { min-height: 5.5rem; }

.quantity { display: flex; flex-wrap: wrap; align-items: center; gap: 0.4rem; }
.quantity strong { width: 100%; }
.quantity output { width: 3rem; font-size: 1.6rem; font-weight: 800; text-align: center; }
