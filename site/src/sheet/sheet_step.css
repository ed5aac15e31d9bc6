.tools { display: flex; flex-wrap: wrap; align-items: center; gap: 0.75rem; margin-bottom: 1rem; }
.tools :global(h1) { flex: 1 1 18rem; }

.blocked { display: grid; grid-template-columns: repeat(auto-fit, minmax(min(20rem, 100%), 1fr)); align-items: start; gap: 2rem; }

@media print {
  .tools { display: none; }
}
