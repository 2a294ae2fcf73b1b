small { display: block; color: var(--muted-foreground); font-size: 0.75rem; }
