@import "stet/look";

@palette { color: #1d4f91; gray: cool }

:root {
  --radius: 5px;
  --figures: ui-monospace, "SF Mono", "Cascadia Mono", Menlo, Consolas, "Liberation Mono", monospace;
  --gutter: max(1rem, 3vw, (100vw - 86rem) / 2);
}

/* Anything that shows a verdict takes its colors from here. */
[data-verdict] { --tone-wash: color-mix(in srgb, var(--tone) 11%, var(--card)); print-color-adjust: exact; }
[data-verdict="passed"] { --tone: light-dark(#0f7043, #5fd39a); }
[data-verdict="too_close"] { --tone: light-dark(#935700, #f2bd55); }
[data-verdict="failed"] { --tone: light-dark(#bb2124, #ff8f8a); }
[data-verdict="open"] { --tone: light-dark(#586474, #a2adbd); }

.masthead {
  display: flex;
  align-items: center;
  flex-wrap: wrap;
  gap: 0.5rem;
  padding: 0.55rem var(--gutter);
  background: #10243f;
  color: white;
}
.wordmark { display: flex; align-items: center; gap: 0.6rem; flex: 1 1 18rem; font-weight: 600; }
.on-dark { background: #ffffff1a; color: white; outline-color: white; }
.on-dark:hover { background: #ffffff33; }

main { display: grid; grid-template-columns: minmax(0, 1fr); gap: 1rem; padding: 1.25rem var(--gutter) 4rem; }
h1, h2, h3, h4, p, dd, strong { overflow-wrap: anywhere; }
:where(.panel) :where(h2, h3, h4, p, dl, dd) { margin: 0; }

.panel { min-width: 0; border: 1px solid var(--border); border-radius: var(--radius); background: var(--card); }

.panel > header { display: flex; flex-wrap: wrap; align-items: center; gap: 0.5rem; padding: 0.75rem 1rem; }
.panel > header > hgroup { flex: 1 1 9rem; }
.panel > header h2 { font-size: 1rem; }

.panel tr { --row-background: var(--card); }

.panel :is(input, select, textarea) { font-size: 0.875rem; }
.field-row { display: grid; grid-template-columns: repeat(3, minmax(0, 1fr)); align-items: end; gap: 0.75rem; }
.field-row .double { grid-column: span 2; }
.hint { margin-block: -0.5rem 0; font-size: 0.8125rem; }
footer .apart { margin-inline-end: auto; }

@media screen {
  html, body { background: light-dark(#f1f4f8, var(--background)); }
}

@media print {
  :root { font-size: 13px; }
  main { display: block; padding: 0; }
  .screen-only { display: none !important; }
}
