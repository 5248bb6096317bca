section { border-color: color-mix(in srgb, var(--primary) 45%, var(--border)); }
.row { --gap: 0.4rem; margin-block: 0.2rem; }
h3 { margin: auto 0 0; font-size: 0.78rem; font-weight: 400; color: var(--muted-foreground); }
ul { margin: -0.2rem 0 0; padding: 0; list-style: none; font-size: 0.85rem; }
li { display: flex; flex-wrap: wrap; justify-content: space-between; gap: 0 0.75rem; margin: 0; }
li button { max-width: 100%; font-size: inherit; text-align: start; white-space: normal; overflow-wrap: anywhere; }
progress { width: 100%; }
