ol { margin: 0; padding: 0; list-style: none; }
li { margin: 0; border-top: 1px solid var(--border); }

button { display: flex; align-items: center; gap: 0.75rem; width: 100%; padding: 0.6rem 1rem; border-radius: 0; outline-offset: -2px; text-align: start; }
button:hover { background: var(--muted); }
button[aria-current] { background: var(--accent); box-shadow: inset 3px 0 var(--primary); }

.words { display: grid; flex: 1; min-width: 0; }
strong { font-weight: 600; }
small { color: var(--muted-foreground); font-size: 0.75rem; }
.standing { position: relative; color: var(--tone); }
