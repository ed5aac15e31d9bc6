.edge-note { padding: 0.5rem 0.8rem; border: 2px dashed var(--ink); border-radius: 0.6rem; background: white; font-size: 0.95rem; font-weight: 600; }
