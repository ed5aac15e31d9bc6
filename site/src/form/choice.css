fieldset { margin: 0; padding: 0; border: 0; min-width: 0; }
legend { padding: 0; margin-bottom: 0.4rem; font-size: 1rem; font-weight: 700; }

.tiles { display: grid; grid-template-columns: repeat(auto-fit, minmax(4.2rem, 1fr)); gap: 0.5rem; }

.tiles:has(> :nth-child(6)) { grid-template-columns: repeat(3, 1fr); }

.tile {
  position: relative;
  display: flex;
  flex-direction: column;
  align-items: center;
  gap: 0.2rem;
  padding: 0.7rem 0.3rem;
  border: 2px solid var(--line);
  border-radius: var(--radius);
  background: white;
  text-align: center;
  line-height: 1.2;
  transition: background-color 0.15s, border-color 0.15s;
}

.tile:hover { border-color: var(--ink); }
.tile:has(:checked) { border-color: var(--ink); background: var(--butter); box-shadow: 0 3px 0 var(--ink); }
.tile:has(:focus-visible) { outline: 3px solid var(--primary); outline-offset: 3px; }

/* The radio button covers its tile unseen, so it still takes the taps and the keys. */
.tile input { position: absolute; inset: 0; z-index: 1; width: 100%; height: 100%; margin: 0; opacity: 0; cursor: pointer; }
.tile strong { font-size: 0.95rem; }
.tile small { color: var(--soft-ink); font-size: 0.8rem; font-weight: 400; }
