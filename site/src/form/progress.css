ol { display: flex; flex-wrap: wrap; justify-content: center; gap: 0.25rem; margin: 0; padding: 0; list-style: none; }
li { margin: 0; }
li::before, li::after { content: none; }

li button {
  min-height: 2.75rem;
  padding-inline: 0.7rem;
  border: 2px solid var(--line);
  border-radius: 2rem;
  background: white;
  box-shadow: none;
  font-size: 0.9rem;
  font-weight: 600;
}

li button:disabled { border-style: dashed; background: none; }
li button[aria-current] { border-color: var(--ink); background: var(--ink); color: white; }

/* This keeps the longest row of steps on one line with the rest of a tablet's header. */
@media (max-width: 68rem) {
  li button { padding-inline: 0.5rem; }
}
