@import "stet/look";

@palette { color: #4f46c8; gray: cool }

:root {
  --font-size: 14px;
  --background: var(--card);
  --font-code: ui-monospace, "SF Mono", Menlo, Consolas, monospace;
  --desk: light-dark(#f1f2f7, #0c0d13);
  --free: light-dark(#12a184, #25c2a0);
  --reduced: light-dark(#fad68a, #7a5c1c);
  --untouchable: light-dark(#e9ebf1, #272a36);
  --frozen: light-dark(#2b8fd6, #6cbcf5);
  --booked: light-dark(#c2570c, #fb9a4b);
  --late: light-dark(#d1344f, #ff7d92);
}

html, body { background: var(--desk); }

/* A scroll bar that came and went would move the buttons sideways. */
html { scrollbar-gutter: stable; }

/* It takes in any margin that steady.stet gives to main. */
.page { display: flow-root; }

.page > main {
  display: grid;
  grid-template-columns: minmax(0, 1fr);
  gap: 0.9rem;
  max-width: 92rem;
  margin: 0 auto;
  padding: 0.9rem 1.25rem 3rem;
}

.top-bar {
  position: sticky;
  top: 0;
  z-index: 5;
  display: flex;
  align-items: center;
  gap: 0.25rem 1rem;
  min-height: 3.1rem;
  padding: 0 max(1.25rem, 50% - 44.75rem);
  background: var(--card);
  border-bottom: 1px solid var(--border);
}

.top-bar h1 { display: flex; align-items: center; gap: 0.55rem; margin: 0; font-size: 1.1rem; }
.top-bar h1 svg { flex: none; color: var(--primary-text); }
.top-bar p { margin: 0; font-size: 0.85rem; }
.top-bar .tools { display: flex; align-items: center; gap: 0.15rem; margin-inline-start: auto; }
.top-bar .example { margin-inline-end: 0.75rem; }
.top-bar .example button { font-size: inherit; }

.file-menu { --popover-width: 15rem; }
.file-menu .choices { display: grid; margin: -0.6rem; }
.file-menu button { justify-content: start; }

/* A click that closes a menu mustn't paint the hour that it lands on. src/presses.stet has the rule. */
.page:has([aria-haspopup][aria-expanded="true"]) .cells { pointer-events: none; }

/* Each part of the page is a panel, with a title and its controls along the top. */
.panel {
  display: grid;
  grid-template-columns: minmax(0, 1fr);
  align-content: start;
  gap: 0.75rem;
  padding: 0.9rem 1.1rem;
  background: var(--card);
  border: 1px solid var(--border);
  border-radius: 12px;
  scroll-margin-top: 4rem;
}

.panel > header,
.panel > footer { display: flex; flex-wrap: wrap; align-items: center; gap: 0.5rem 1.1rem; }
.panel > header hgroup { flex: 1 1 18rem; margin: 0; overflow-wrap: anywhere; }
.panel h2 { margin: 0; font-size: 1.05rem; }
.panel hgroup p { margin: 0; font-size: 0.85rem; color: var(--muted-foreground); }

.verdicts { display: flex; flex-wrap: wrap; gap: 0.9rem; }

.lists { display: grid; grid-template-columns: repeat(auto-fit, minmax(min(34rem, 100%), 1fr)); gap: 0.9rem; }
.panel td, .panel .empty, .panel .alert { overflow-wrap: anywhere; }

/* Columns that went by their contents would move "Put off a week" as flags come and go. */
#jobs table:has(.booking) { table-layout: fixed; }
#jobs table:has(.booking) th:first-child { width: 32%; }
#jobs table:has(.booking) td { white-space: normal; }

.two-lines b { font-weight: 600; }
.two-lines small { display: block; font-weight: 400; color: var(--muted-foreground); }

/* Two fields side by side in a form. */
.pair { display: grid; grid-template-columns: repeat(2, minmax(0, 1fr)); align-items: start; gap: 1rem; }

/* A verdict is a panel that leads with one large answer. */
.verdict { flex: 1 1 21rem; min-width: 0; display: flex; flex-direction: column; gap: 0.3rem; overflow-wrap: anywhere; }
.verdict > h2 { font-size: 0.85rem; font-weight: 600; color: var(--muted-foreground); }
.verdict > p, .verdict > footer p { margin: 0; }
.verdict .answer { font-size: 2rem; font-weight: 700; line-height: 1.15; letter-spacing: -0.02em; }
.verdict .answer small { display: inline-block; font-size: 0.95rem; font-weight: 400; letter-spacing: 0; color: var(--muted-foreground); }
.is-bad { color: var(--late); }

/* The colors of the hours, wherever they're drawn. They differ in lightness as well as in hue. */
.swatch { print-color-adjust: exact; }
.swatch.free { background: var(--free); }
.swatch.reduced { background: var(--reduced); }
.swatch.untouchable { background: var(--untouchable); }

.swatch.too-short {
  background-image: repeating-linear-gradient(135deg, transparent 0 2.5px, var(--card) 2.5px 4.5px);
}

.frozen {
  background: repeating-linear-gradient(45deg, transparent 0 4px, color-mix(in srgb, var(--frozen) 28%, transparent) 4px 6px)
    color-mix(in srgb, var(--frozen) 14%, var(--card));
}

/* It's solid where a freeze is striped, so that the two differ without their colors. */
.booked { background: color-mix(in srgb, var(--booked) 80%, var(--card)); box-shadow: inset 0 0 0 1px var(--booked); }

.working { background: var(--primary-text); }
.undoing { background: color-mix(in srgb, var(--primary-text) 20%, var(--card)); box-shadow: inset 0 0 0 1px var(--primary-text); }

.swatch.advised { position: relative; }

.swatch.advised::after {
  content: "+";
  position: absolute;
  inset: 0;
  display: grid;
  place-content: center;
  border-radius: 3px;
  box-shadow: 0 0 0 2px var(--primary-text);
  color: var(--foreground);
  font: 700 0.85rem / 0 var(--font-sans);
  z-index: 1;
}

.key { display: flex; align-items: center; gap: 0.4rem; margin: 0; font-size: 0.78rem; color: var(--muted-foreground); }
.key .swatch { flex: none; width: 0.85rem; height: 0.85rem; border-radius: 3px; }

@media (max-width: 66rem) {
  .roomy-only { display: none; }
}

@media (max-width: 40rem) {
  .page > main { padding-inline: 0.5rem; }
  .top-bar { padding-inline: 0.75rem; }
  .top-bar h1 { font-size: 0.95rem; line-height: 1.15; }
  .panel { padding-inline: 0.7rem; }
}
