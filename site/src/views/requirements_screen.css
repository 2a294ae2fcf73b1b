.overview { display: grid; grid-template-columns: minmax(0, 1fr) 27rem; align-items: start; gap: 1.5rem; }
.title-block { display: grid; grid-template-columns: repeat(3, minmax(0, 1fr)); gap: 0.6rem 1rem; padding: 1rem; border-top: 1px solid var(--border); }
label { gap: 0.15rem; font-size: 0.75rem; }

@media (width < 60rem) {
  .overview { grid-template-columns: minmax(0, 1fr); }
  .title-block { grid-template-columns: repeat(2, minmax(0, 1fr)); }
}
