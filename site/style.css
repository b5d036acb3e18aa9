@import "stet/look";

@palette { color: #e0b45c; gray: warm }

html, body { height: 100%; margin: 0; }

main {
  display: grid;
  grid-template: auto minmax(16rem, 1fr) auto / minmax(0, 1fr);
  height: 100%;
}

h1 { margin: 0; font: italic 600 1.55rem/1.1 "Iowan Old Style", Palatino, Georgia, serif; letter-spacing: 0; }

.masthead {
  display: flex;
  flex-wrap: wrap;
  align-items: center;
  justify-content: space-between;
  gap: 0.5rem 1.25rem;
  margin: 0;
  padding: 0.55rem 1.25rem;
}
.masthead nav { display: flex; gap: 0.4rem; }
.turn { min-width: 8.2rem; }

.toolbar { display: flex; justify-content: safe center; gap: 1rem; margin: 0; padding: 0.6rem 1.25rem; overflow-x: auto; }
.toolbar section {
  display: grid;
  grid-template: "title dial" 1.5rem "buttons buttons" auto / auto 1fr;
  align-items: center;
  gap: 0.25rem 0.75rem;
  flex: none;
}
.toolbar section + section { padding-left: 1rem; border-left: 1px solid var(--border); }
.toolbar h2 { margin: 0; font-size: 0.8rem; color: var(--primary-text); }
.toolbar .buttons { grid-area: buttons; display: flex; align-items: center; gap: 0.35rem; }
.toolbar button[aria-pressed="true"]:not(.jar) { color: var(--background); background: var(--foreground); }

.dial { display: flex; align-items: center; justify-content: end; gap: 0.35rem; font-size: 0.75rem; }
.dial small { font-size: inherit; color: var(--muted-foreground); }
.dial input { width: 4.5rem; min-height: 0; margin: 0; }

button.jar { width: 1.6rem; height: 1.6rem; min-height: 0; padding: 0; border-radius: 50%; background: var(--ink); }
button.jar[aria-pressed="true"] { box-shadow: 0 0 0 2px var(--background), 0 0 0 4px var(--foreground); }
button.jar:has(+ :not(.jar)) { margin-right: 0.3rem; }

.ink-yellow { --ink: #ffd521; }
.ink-orange { --ink: #ff6f2e; }
.ink-pink { --ink: #ff58a0; }
.ink-green { --ink: #1cc4a0; }
.ink-blue { --ink: #4a97ee; }
.ink-soot { --ink: #5d5870; }

.ledger { display: flex; gap: 0.9rem; margin: 0; font-size: 0.8rem; line-height: 1.35; white-space: nowrap; }
.ledger > div { width: 7.2rem; }
.ledger dt { display: flex; align-items: center; gap: 0.5rem; color: var(--primary-text); font-size: inherit; }
.ledger dd { margin: 0; font-variant-numeric: tabular-nums; }
.ledger .source { width: 9.4rem; padding-left: 0.9rem; border-left: 1px solid var(--border); }
.ledger small { color: var(--muted-foreground); }
.mixture { display: flex; flex: 1; height: 4px; border-radius: 2px; overflow: hidden; background: var(--muted); }
.mixture span { background: var(--ink); }

.desk { position: relative; }
.desk canvas { position: absolute; inset: 0; width: 100%; height: 100%; touch-action: none; }
.desk p { position: absolute; inset: 40% 0 auto; text-align: center; }

dialog.album[open] {
  display: grid;
  grid-template: auto minmax(0, 1fr) / minmax(0, 1fr);
  gap: 0.75rem;
  width: min(62rem, 96vw);
  max-width: none;
  height: min(56rem, 94dvh);
  max-height: none;
}
.album h2, .album header { margin: 0; }
