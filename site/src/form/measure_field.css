.measure { display: grid; grid-template-columns: minmax(7rem, 2fr) 3fr; gap: 0 0.75rem; }
label { grid-column: 1 / -1; font-size: 1rem; font-weight: 700; }
small { grid-column: 1 / -1; margin-bottom: 0.35rem; color: var(--soft-ink); font-size: 0.85rem; }

input {
  width: 100%;
  height: 3.25rem;
  border: 2px solid var(--ink);
  border-radius: var(--radius);
  background: white;
  font-size: 1.35rem;
  font-weight: 700;
}

input::placeholder { font-size: 1rem; font-weight: 400; }
input[aria-invalid="true"] { border-color: var(--alarm); }

.reading { align-self: center; }
.echo { max-width: 15rem; font-size: 0.9rem; line-height: 1.4; text-align: center; }
