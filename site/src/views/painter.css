.brushes { display: flex; flex-wrap: wrap; gap: 0.4rem; }
.brushes button { background: var(--card); border: 1px solid var(--border); }
.brushes .swatch { width: 1rem; height: 1rem; border-radius: 4px; box-shadow: inset 0 0 0 1px #0002; }

.brushes button[aria-pressed="true"] {
  border-color: var(--primary);
  box-shadow: 0 0 0 1px var(--primary);
  background: color-mix(in srgb, var(--primary) 9%, var(--card));
}

.servers {
  display: grid;
  grid-template-columns: repeat(auto-fill, minmax(min(22rem, 100%), 1fr));
  gap: 1rem 1.75rem;
}

.server { display: grid; gap: 0.4rem; min-width: 0; }
.title { display: flex; align-items: center; gap: 0.5rem; min-width: 0; }
.title h3, .team { margin: 0; overflow: hidden; white-space: nowrap; text-overflow: ellipsis; }
.title h3 { font: 600 0.92rem var(--font-code); }
.team { flex: 1; font-size: 0.85rem; }
