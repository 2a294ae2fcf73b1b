.feature { overflow: clip; scroll-margin: 1rem; }
h3 { padding: 0.45rem 1rem; border-bottom: 1px solid var(--border); background: var(--muted); font-size: 0.875rem; }
h4 { outline: none; padding: 0.45rem 1rem; border-bottom: 1px solid var(--border); font-size: 0.8125rem; }
footer { display: flex; justify-content: end; padding: 0.35rem 1rem; border-top: 1px solid var(--border); }

.check { display: grid; grid-template-columns: 19rem minmax(0, 1fr) 12.5rem; align-items: center; gap: 0.75rem 1.5rem; padding: 0.8rem 1rem; box-shadow: inset 3px 0 var(--tone); }
.check + .check { border-top: 1px solid var(--border); }

.fields { display: grid; grid-template-columns: repeat(2, minmax(0, 1fr)); gap: 0.4rem 0.6rem; }
.fields > :global(.whole) { grid-column: 1 / -1; }
.fields > :global(label) { gap: 0.15rem; font-size: 0.75rem; }
.input input { min-width: 0; font-family: var(--figures); scroll-margin: 6rem; }
.input:has([aria-invalid]) { --wrong: light-dark(#bb2124, #ff8f8a); border-color: var(--wrong); background: color-mix(in srgb, var(--wrong) 11%, var(--card)); }
.segmented button { padding-inline: 0.55rem; }

.judgment { display: grid; gap: 0.35rem; }
.headline { display: flex; flex-wrap: wrap; align-items: center; gap: 0.25rem 0.6rem; }
.stands { color: var(--tone); }
.reason { color: var(--muted-foreground); }

@container (width < 48rem) {
  .check { grid-template-columns: minmax(0, 1fr); }
}
