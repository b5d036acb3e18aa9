@import "stet/look";

@palette { color: #e0b45c; gray: warm }

html, body { height: 100%; margin: 0; }

main {
  display: grid;
  grid-template: auto minmax(16rem, 1fr) auto / minmax(0, 1fr);
  height: 100%;
}

.ink-yellow { --ink: #ffd521; }
.ink-orange { --ink: #ff6f2e; }
.ink-pink { --ink: #ff58a0; }
.ink-green { --ink: #1cc4a0; }
.ink-blue { --ink: #4a97ee; }
.ink-soot { --ink: #5d5870; }

.ledger { display: flex; gap: 0.9rem; margin: 0; font-size: 0.8rem; line-height: 1.35; white-space: nowrap; }
.ledger > div { width: 7.2rem; }
.ledger dt { display: flex; align-items: center; gap: 0.5rem; color: var(--primary-text); font-size: inherit; }
.ledger dd { margin: 0; font-variant-numeric: tabular-nums; }
.ledger .source { width: 9.4rem; padding-left: 0.9rem; border-left: 1px solid var(--border); }
.ledger small { color: var(--muted-foreground); }
.mixture { display: flex; flex: 1; height: 4px; border-radius: 2px; overflow: hidden; background: var(--muted); }
.mixture span { background: var(--ink); }

.desk { position: relative; }
.desk canvas { position: absolute; inset: 0; width: 100%; height: 100%; touch-action: none; }
.desk p { position: absolute; inset: 40% 0 auto; text-align: center; }

dialog.album[open] {
  display: grid;
  grid-template: auto minmax(0, 1fr) / minmax(0, 1fr);
  gap: 0.75rem;
  width: min(62rem, 96vw);
  max-width: none;
  height: min(56rem, 94dvh);
  max-height: none;
}
.album h2, .album header { margin: 0; }
