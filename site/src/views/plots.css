svg { display: block; width: 12.5rem; overflow: visible; }
text { fill: var(--muted-foreground); font-size: 10.5px; }
line, path { stroke: var(--muted-foreground); stroke-width: 0.7; }
path { stroke-dasharray: 7 2 1.5 2; }

.strip rect { fill: color-mix(in srgb, var(--tone) 24%, var(--card)); }
.strip rect[data-verdict="too_close"] { fill: light-dark(#f7d585, #7a5c1d); }
.dot { fill: var(--tone); stroke: var(--card); stroke-width: 1.2; }
.zone { fill: color-mix(in srgb, var(--primary-text) 22%, var(--card)); stroke: var(--primary-text); }
.bonus { fill: color-mix(in srgb, var(--primary-text) 6%, var(--card)); stroke: var(--primary-text); stroke-dasharray: 3 2; }
