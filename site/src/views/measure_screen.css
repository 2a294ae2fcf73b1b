.measure { display: grid; grid-template-columns: 20rem minmax(0, 1fr); align-items: start; gap: 1.5rem; }
aside { position: sticky; top: 1rem; max-height: calc(100dvh - 2rem); overflow-y: auto; border-top: 0; }

.sheet { container-type: inline-size; display: grid; gap: 0.9rem; }
header { display: flex; flex-wrap: wrap; align-items: center; gap: 0.5rem 0.9rem; }
hgroup { flex: 1 1 14rem; }
h2 { outline: none; font-size: 1.25rem; scroll-margin: 2rem; }
.progress { margin: 0; }
.next { justify-self: end; }

@media (width < 60rem) {
  .measure { grid-template-columns: minmax(0, 1fr); }
  aside { position: static; order: 1; max-height: none; }
}
