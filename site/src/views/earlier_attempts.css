.history { margin-top: 0.75rem; border: solid var(--border); border-width: 1px 1px 0; }
header { display: flex; align-items: baseline; justify-content: space-between; gap: 1rem; padding: 0.5rem 1rem; border-bottom: 1px solid var(--border); background: var(--muted); break-inside: avoid; break-after: avoid; }
header button { flex: none; }
h4 { font-size: 0.95rem; }
