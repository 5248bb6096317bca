.brushes { display: flex; flex-wrap: wrap; gap: 0.4rem; }
.brushes button { background: var(--card); border: 1px solid var(--border); }
.brushes .swatch { width: 1rem; height: 1rem; border-radius: 4px; box-shadow: inset 0 0 0 1px #0002; }

.brushes button[aria-pressed="true"] {
  border-color: var(--primary);
  box-shadow: 0 0 0 1px var(--primary);
  background: color-mix(in srgb, var(--primary) 9%, var(--card));
}

.servers {
  display: grid;
  grid-template-columns: repeat(auto-fit, minmax(min(22rem, 100%), 1fr));
  gap: 1rem 1.75rem;
}

.cluster { display: flex; flex-wrap: wrap; align-items: center; gap: 0.5rem 1rem; margin-inline-start: auto; }
label { display: flex; align-items: center; gap: 0.5rem; font-size: 0.85rem; font-weight: 400; }
select { width: auto; min-height: 0; height: 1.9rem; padding-block: 0; }

@media (max-width: 40rem) {
  .brushes { display: grid; grid-template-columns: repeat(3, 1fr); width: 100%; }
  .brushes button { height: auto; padding: 0.3rem 0.4rem; font-size: 0.78rem; line-height: 1.15; text-align: start; white-space: normal; }
  .brushes .swatch { flex: none; }
}
