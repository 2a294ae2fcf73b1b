.summary { display: flex; flex-wrap: wrap; align-items: center; gap: 0.75rem 1.25rem; }
h1 { font-size: 1.6rem; letter-spacing: -0.015em; }

.tally { display: flex; gap: 1.75rem; margin: 0 0 0 auto; }
.tally div { display: flex; flex-direction: column-reverse; justify-content: start; padding-left: 0.7rem; border-left: 3px solid var(--tone); color: var(--tone); }
.tally .is-zero { border-color: var(--border); color: var(--muted-foreground); }
dt { display: flex; align-items: center; gap: 0.3em; color: inherit; font-size: 0.8125rem; }
dd { margin: 0; font: 700 1.6rem/1.1 var(--figures); }

@media (width < 40rem) {
  .tally { display: grid; grid-template-columns: repeat(4, auto); gap: 0.5rem; width: 100%; }
  dt { font-size: 0.75rem; }
  dt :global(svg) { display: none; }
}
