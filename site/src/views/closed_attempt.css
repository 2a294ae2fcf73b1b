.attempt { display: grid; gap: 0.25rem; padding: 0.5rem 1rem; border-bottom: 1px solid var(--border); break-inside: avoid; }
.heading { display: flex; flex-wrap: wrap; align-items: baseline; justify-content: space-between; gap: 0 1rem; }
.kept { display: flex; flex-wrap: wrap; align-items: start; gap: 0.1rem 0.6rem; }
.kept > div { flex: 1 1 14rem; min-width: 0; padding-top: 0.1rem; }
p, .heading > :global(button) { font-size: 0.8125rem; }
p { white-space: pre-wrap; }
