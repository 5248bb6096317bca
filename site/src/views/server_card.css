.server { display: grid; grid-template-columns: minmax(0, 1fr); gap: 0.25rem; min-width: 0; max-width: 46rem; }
.title { display: flex; align-items: center; gap: 0.5rem; min-width: 0; }
.title h3, .team { margin: 0; overflow: hidden; white-space: nowrap; text-overflow: ellipsis; }
.title h3 { font: 600 0.92rem var(--font-code); }
.team { flex: 1; font-size: 0.85rem; }
