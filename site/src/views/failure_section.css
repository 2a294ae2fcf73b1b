.failure { margin-top: 0.75rem; border: 1px solid color-mix(in srgb, var(--tone) 45%, var(--card)); break-inside: avoid; }
header { display: flex; align-items: baseline; justify-content: space-between; gap: 1rem; padding: 0.5rem 1rem; background: var(--tone-wash); }
header button { flex: none; }
h4 { color: var(--tone); font-size: 0.95rem; }

.evidence { display: flex; flex-wrap: wrap; align-items: center; gap: 1rem 2rem; padding: 0.9rem 1rem; }
dl { display: grid; flex: 1 1 20rem; grid-template-columns: auto minmax(0, 1fr); gap: 0.3rem 1rem; }
dt { color: var(--muted-foreground); }
.found { color: var(--tone); font-weight: 700; }

.followup, .printed { padding: 0.75rem 1rem; border-top: 1px solid var(--border); }
.followup { display: flex; flex-wrap: wrap; align-items: start; gap: 0.6rem; }
label { flex: 1 1 8rem; gap: 0.15rem; min-width: 0; font-size: 0.75rem; }
.remarks { flex: 6 1 16rem; }
textarea { min-height: 0; }
.printed dd { white-space: pre-wrap; }

@media screen {
  .printed { display: none; }
}
