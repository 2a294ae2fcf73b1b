.tools { justify-content: end; max-width: 62rem; margin: 0 auto 1rem; }
.report { max-width: 62rem; margin-inline: auto; padding: clamp(1rem, 4vw, 3rem); }
h2 { margin-bottom: 1rem; font-size: 1.6rem; letter-spacing: -0.015em; }
h3 { margin: 2rem 0 0.6rem; font-size: 1.1rem; break-after: avoid; }

.identity { display: grid; grid-template-columns: repeat(3, minmax(0, 1fr)); border: solid var(--foreground); border-width: 2px 1px 1px 2px; }
.identity div { padding: 0.4rem 0.65rem; border: solid var(--foreground); border-width: 0 1px 1px 0; }
dt { color: var(--muted-foreground); font-size: 0.75rem; }
dd { font-weight: 600; }

.conclusion { display: flex; align-items: center; gap: 0.9rem; margin-top: 1.25rem; padding: 0.9rem 1.1rem; border: 2px solid; background: var(--tone-wash); color: var(--tone); font-size: 1.35rem; }
.conclusion p { color: var(--foreground); font-size: 0.9rem; }

.signatures { display: grid; grid-template-columns: 1fr 1fr; gap: 2.5rem; padding-top: 4rem; break-inside: avoid; }
.signatures p { padding-top: 0.3rem; border-top: 1px solid var(--foreground); color: var(--muted-foreground); font-size: 0.75rem; }

@media print {
  .report { max-width: none; padding: 0; border: 0; }
}

/* Equal columns keep the tables in line with each other. */
@media (width >= 40rem) {
  .report :global(tr > :first-child) { width: 3.5rem; }
  .report :global(tr > :nth-child(3)) { width: 11rem; }
  .report :global(tr > :nth-child(4)) { width: 7rem; }
  .report :global(tr > :nth-child(5)) { width: 25%; }
}
