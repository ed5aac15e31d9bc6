.snags { display: grid; gap: 0.75rem; outline: none; }
.snag { padding: 0.8rem 1rem; border: 2px solid var(--alarm); border-radius: 1rem; background: #ffece8; }

h2 { display: flex; align-items: center; gap: 0.4rem; margin: 0 0 0.2rem; color: var(--alarm); font-size: 1.1rem; }
p { margin: 0; font-size: 0.95rem; }

.fixes { display: flex; flex-wrap: wrap; gap: 0.4rem; margin-top: 0.5rem; }
.fixes button { min-height: 2.75rem; border: 2px solid var(--ink); border-radius: 2rem; background: white; font-size: 0.9rem; font-weight: 700; }
