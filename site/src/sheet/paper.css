article {
  display: grid;
  grid-template-columns: minmax(0, 1fr);
  gap: 1rem;
  padding: clamp(0.75rem, 3vw, 1.75rem);
  border: 3px solid var(--ink);
  border-radius: 0.75rem;
  background: white;
  box-shadow: 0 6px 0 var(--ink);
  overflow-wrap: anywhere;
}

.part { display: grid; grid-template-columns: minmax(0, 1fr); gap: 1rem; break-inside: avoid; }
.part + .part { margin-top: 1rem; }

.summary { display: grid; grid-template-columns: minmax(0, 1fr); gap: 0.5rem; }
.joints { font-weight: 700; }

header { display: flex; flex-wrap: wrap; align-items: baseline; gap: 0.25rem 1rem; padding-bottom: 0.6rem; border-bottom: 3px solid var(--ink); }
h2 { margin: 0; font-size: 1.75rem; font-weight: 800; }
.customer { flex: 1 1 auto; font-size: 1.15rem; font-weight: 700; }

dl { display: grid; grid-template-columns: repeat(auto-fit, minmax(9rem, 1fr)); gap: 0.75rem; margin: 0; }
dl div { display: block; }
dt, h3 { margin: 0; color: var(--soft-ink); font-size: 0.75rem; font-weight: 700; letter-spacing: 0.06em; text-transform: uppercase; }
dd { margin: 0; font-size: 1.05rem; font-weight: 700; }
dd.detail { font-size: 0.85rem; font-weight: 400; }

.fit { padding: 0.7rem 1rem; border: 2px solid var(--ink); border-radius: 0.6rem; background: var(--butter); }
.hold { font-size: 1.3rem; font-weight: 800; }
.hold + p { font-size: 0.95rem; }

.halves { display: grid; grid-template-columns: repeat(auto-fit, minmax(min(23rem, 100%), 1fr)); gap: 1rem 1.5rem; }
.part :global(:is(th, td)) { background: white; white-space: nowrap; }
.halves :global(.flanges :is(th, td):nth-child(2)) { color: var(--inside); font-weight: 700; }
.halves :global(.flanges :is(th, td):nth-child(3)) { color: var(--outside); font-weight: 700; }

.note { white-space: pre-line; }
.small-print { color: var(--soft-ink); font-size: 0.8rem; }
.signatures { display: none; }
.signatures p { flex: 1; border-top: 1px solid var(--ink); font-size: 0.8rem; }

@media (max-width: 30rem) {
  .part :global(:is(th, td)) { font-size: 0.8rem; }
}

@media print {
  article { padding: 0; border: 0; box-shadow: none; }
  .part :global(:is(tr, th, td)) { height: auto; padding-block: 0.3rem; }
  .signatures { display: flex; gap: 2rem; margin-top: 2.5rem; }
}
