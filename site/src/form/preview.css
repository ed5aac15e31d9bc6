figure {
  margin: 0;
  overflow: hidden;
  border: 3px solid var(--ink);
  border-radius: 1.5rem;
  background: white;
  box-shadow: 0 6px 0 var(--ink);
}

figcaption { display: grid; gap: 0.15rem; margin: 0; padding: 0.7rem 1rem; border-top: 3px solid var(--ink); }
strong { color: var(--ink); font-size: 0.95rem; }
small { color: var(--soft-ink); font-size: 0.8rem; line-height: 1.3; }
