.counter { max-width: 78rem; margin-inline: auto; padding: 1rem clamp(0.75rem, 2.5vw, 2rem) 1.5rem; }

header { display: flex; flex-wrap: wrap; align-items: center; justify-content: space-between; gap: 0.75rem; margin-bottom: 1.25rem; }
header button { min-height: 2.75rem; }
.shop-name { display: flex; align-items: center; gap: 0.5rem; font-size: 1.1rem; font-weight: 800; }

.shop-name :global(svg) {
  width: 2.25rem;
  height: 2.25rem;
  padding: 0.35rem;
  border: 2px solid var(--ink);
  border-radius: 0.7rem;
  background: var(--sun);
  stroke-width: 3;
}

.step-purpose :global(h1) { margin-block: clamp(1rem, 7vh, 4rem) 0.5rem; font-size: clamp(1.9rem, 4.5vw, 3rem); text-align: center; }

.workbench {
  display: grid;
  grid-template: "form picture" auto "form snags" 1fr / minmax(0, 10fr) minmax(0, 12fr);
  align-items: start;
  gap: 1.25rem 2rem;
}

.workbench :global(figure) { grid-area: picture; }
.workbench :global(.snags) { grid-area: snags; }
form { grid-area: form; display: flex; flex-direction: column; align-items: stretch; gap: 1rem; max-width: none; }
footer { display: flex; justify-content: space-between; margin-top: 0.5rem; padding: 0; border: 0; }

@media (max-width: 54rem) {
  .workbench { grid-template: "picture" "form" "snags" / minmax(0, 1fr); max-width: 40rem; margin-inline: auto; }
  .workbench :global(figure) { width: min(100%, 25rem); justify-self: center; }
  header :global(nav) { order: 1; width: 100%; }
}

@media print {
  .counter { padding: 0; }
  header { display: none; }
}
