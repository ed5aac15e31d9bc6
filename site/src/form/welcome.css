.promise { color: var(--soft-ink); font-size: 1.25rem; text-align: center; }
.purposes { display: grid; grid-template-columns: repeat(auto-fit, minmax(14rem, 1fr)); gap: 1.25rem; margin-top: 2rem; }

.purpose {
  display: flex;
  flex-direction: column;
  align-items: stretch;
  justify-content: start;
  gap: 0;
  padding: 0 0 1.25rem;
  overflow: hidden;
  border: 3px solid var(--ink);
  border-radius: 1.5rem;
  background: white;
  color: var(--ink);
  box-shadow: 0 6px 0 var(--ink);
  text-align: center;
  transition: translate 0.15s, box-shadow 0.15s;
}

.purpose:hover { translate: 0 -4px; box-shadow: 0 10px 0 var(--ink); }
.purpose[aria-pressed="true"] { background: var(--butter); }
.purpose strong { padding-top: 1rem; border-top: 3px solid var(--ink); font-size: 1.5rem; }
.purpose span { padding-inline: 0.75rem; color: var(--soft-ink); }
