dl { display: flex; flex-wrap: wrap; gap: 0.4rem 1.75rem; margin: 0.5rem 0; }
dt { font-size: 0.78rem; font-weight: 400; color: var(--muted-foreground); }
dd { margin: 0; font-size: 1.15rem; font-weight: 600; }
.coverage { font-size: 0.78rem; }

footer { margin-top: auto; justify-content: space-between; font-size: 0.85rem; }

.stuck-list { max-height: 15rem; overflow-y: auto; }
.stuck { padding: 0.3rem 0.2rem 0.3rem 0; border-top: 1px solid var(--border); }
.stuck h3 { margin: 0; font-size: 0.92rem; }
.stuck small { font-weight: 400; }

ul { display: grid; gap: 0.25rem; margin: 0; padding: 0; list-style: none; font-size: 0.85rem; }
li { display: flex; align-items: center; justify-content: space-between; gap: 0.75rem; margin: 0; }
li button { flex: none; }
.ask { display: inline-block; }
