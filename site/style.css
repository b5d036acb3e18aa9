@import "stet/look";

@palette { color: #e0b45c; gray: warm }

html, body { height: 100%; margin: 0; }

main { display: flex; flex-direction: column; min-height: 100%; }

.ink-yellow { --ink: #ffd521; }
.ink-orange { --ink: #ff6f2e; }
.ink-pink { --ink: #ff58a0; }
.ink-green { --ink: #1cc4a0; }
.ink-blue { --ink: #4a97ee; }
.ink-soot { --ink: #5d5870; }

/* The top bar. Nothing that changes by itself has a say in its height, or the desk would jump under
   a stroke. A line that's too long for its room hangs over the desk. */

.masthead { display: flex; align-items: center; gap: 1.25rem; margin: 0; padding: 0.55rem 1.25rem; }
.masthead hgroup { flex: 1; min-width: 0; margin: 0; }
.masthead h1 { margin: 0; font: italic 600 1.5rem/1.2 "Iowan Old Style", Palatino, Georgia, serif; letter-spacing: 0; white-space: nowrap; }
.masthead hgroup p { position: relative; z-index: 1; height: 1lh; margin: 0; font-size: 0.85rem; line-height: 1.25; pointer-events: none; }
.masthead nav { display: flex; gap: 0.4rem; }
.turn { width: 8.2rem; padding-inline: 0; white-space: nowrap; }

.ledger { display: flex; gap: 0.8rem; margin: 0; font-size: 0.75rem; line-height: 1.4; white-space: nowrap; }
.ledger > div { min-width: 6.6rem; }
.ledger dt { display: flex; align-items: center; gap: 0.5rem; color: var(--primary-text); font-size: inherit; }
.ledger dd { margin: 0; font-variant-numeric: tabular-nums; }
.ledger small { color: var(--muted-foreground); font-size: inherit; }
.ledger .source { padding-left: 0.8rem; border-left: 1px solid var(--border); }
.mixture { display: flex; flex: 1; height: 4px; border-radius: 2px; overflow: hidden; background: var(--muted); }
.mixture span { background: var(--ink); }

/* The desk */

.bench { flex: 1; display: grid; grid-template: auto auto minmax(0, 1fr) / 8.5rem minmax(0, 1fr); min-height: 18rem; }
.desk { position: relative; grid-area: 1 / 2 / 4; }
.desk canvas { position: absolute; inset: 0; width: 100%; height: 100%; touch-action: none; cursor: crosshair; }
.desk canvas:focus-visible { outline-offset: -2px; }
.desk small { display: none; position: absolute; left: 0.75rem; bottom: 0.5rem; padding: 0.1rem 0.5rem; border-radius: 4px; background: var(--background); pointer-events: none; }
.desk canvas:focus-visible + small { display: block; }
.desk p { position: absolute; inset: 40% 0 auto; text-align: center; }

/* Beside the desk */

.guide { justify-content: space-between; padding: 0.3rem 0.5rem 0; }
.shapes { display: grid; grid-template-columns: auto auto; gap: 0.25rem; margin: 0; padding: 0.4rem 0.5rem 0; }
.shapes button { padding-inline: 0; font-size: 0.8rem; }
.shapes > :is(input, small) { grid-column: 1 / -1; }
.shapes > input { min-width: 0; min-height: 1.9rem; padding: 0.1rem 0.4rem; }
.shapes > small { font-size: 0.75rem; line-height: 1.25; }
.bench label { display: flex; align-items: center; gap: 0.3rem; margin: 0; font-size: 0.8rem; }

/* The rack scrolls, so that however full it is, the desk keeps its size. */
.rack { display: grid; grid-template-rows: auto minmax(0, 1fr); margin: 0; padding: 0; contain: size; }
.rack h2 { margin: 0; padding: 0.2rem 0.5rem; font-size: 0.8rem; color: var(--primary-text); }
.rack ul { display: grid; grid-template-columns: 1fr 1fr; align-content: start; gap: 0.3rem; margin: 0; padding: 0.25rem 0.5rem 0.5rem; list-style: none; overflow-y: auto; scrollbar-width: thin; }
.rack li { display: grid; grid-template-columns: 1fr auto; align-content: start; margin: 0; }
.rack .lay { grid-column: 1 / -1; display: block; width: 100%; padding: 0; border: 1px solid #b08d4a; border-radius: 3px; background: #17141f; }
.rack .in-progress .lay { border-style: dashed; }
.rack .lay svg { display: block; width: 100%; height: auto; fill: #6f9bff; }
.rack .weak { opacity: 0.45; }
.rack .remove { width: 1.9rem; min-width: 0; height: 1.5rem; min-height: 0; padding: 0; }
.rack li small { font-size: 0.7rem; line-height: 1.5rem; text-align: center; }

/* The toolbar */

.toolbar { display: flex; flex-wrap: wrap; justify-content: center; gap: 0.5rem 2rem; margin: 0; padding: 0.6rem 1rem; }
.toolbar section { display: grid; grid-template: 1.5rem auto / auto 1fr; align-items: center; gap: 0.25rem 0.75rem; }
.toolbar h2 { margin: 0; font-size: 0.8rem; color: var(--primary-text); }
.toolbar .buttons { grid-column: 1 / -1; display: flex; align-items: center; gap: 0.35rem; }
:is(.toolbar, .shapes) button[aria-pressed="true"]:not(.jar) { color: var(--background); background: var(--foreground); }

.dial { display: flex; align-items: center; justify-content: end; gap: 0.35rem; font-size: 0.75rem; }
.dial small { font-size: inherit; color: var(--muted-foreground); }
.dial input { width: 4.5rem; min-height: 0; margin: 0; }

/* A tip with no room below its button goes above the dial that's over that. */
.floating-panel[data-side="top"] { translate: 0 -1.75rem; }

button.jar { width: 1.6rem; height: 1.6rem; min-height: 0; padding: 0; border-radius: 50%; background: var(--ink); }
button.jar[aria-pressed="true"] { box-shadow: 0 0 0 2px var(--background), 0 0 0 4px var(--foreground); }
button.jar:has(+ :not(.jar)) { margin-right: 0.3rem; }

/* Dialogs */

dialog header, dialog header h2 { margin: 0; }
dialog.help { width: min(52rem, 96vw); max-width: none; --column-width: 12rem; }
dialog.help h3 { margin: 1rem 0 0; }
dialog.help li { margin-top: 0.4rem; }
dialog.album[open] {
  display: grid;
  grid-template: auto minmax(0, 1fr) / minmax(0, 1fr);
  gap: 0.75rem;
  width: min(62rem, 96vw);
  max-width: none;
  height: min(56rem, 94dvh);
  max-height: none;
}

.album > p { place-self: center; text-align: center; }

/* The zoom buttons have a strip of their own, so that they never cover the sheet. */
.album .zoomable { display: grid; grid-template: minmax(0, 1fr) auto / minmax(0, 1fr); gap: 0.5rem; }
.album .zoomable-frame { position: relative; }
.album .zoomable-buttons { position: static; place-self: end; }

@media (orientation: landscape) {
  .album .zoomable { grid-template: minmax(0, 1fr) / minmax(0, 1fr) auto; }
  .album .zoomable-buttons { flex-direction: column; }
}

/* In a smaller window, the ledger goes below the toolbar. */

@media (width < 87rem) {
  .masthead hgroup p { height: 2lh; }
  .toolbar { column-gap: 1rem; }
}

@media (width < 76rem) {
  main { display: grid; grid-template: auto 1fr auto auto / minmax(0, 1fr) auto; }
  .masthead { display: contents; }
  .masthead hgroup { padding: 0.5rem 0 0.4rem 1rem; }
  .masthead nav { align-self: center; padding: 0 1rem; }
  .bench, .toolbar, .ledger { grid-column: 1 / -1; }
  .toolbar svg { display: none; }
  button { padding-inline: 0.55rem; }
  .ledger { order: 1; justify-content: center; padding: 0.4rem 1rem 0.6rem; }
}

/* On a phone, the desk takes what the toolbar leaves of the window, and the ledger hangs below. */

@media (width < 40rem) {
  .masthead hgroup { display: contents; }
  .masthead h1 { align-self: center; padding: 0.5rem 0 0.3rem 0.75rem; font-size: 1.1rem; white-space: normal; }
  .masthead hgroup p { grid-area: 2 / 1 / 3 / -1; padding: 0.2rem 0.75rem; box-sizing: content-box; }
  .masthead nav { padding: 0.3rem 0.5rem 0; }
  main { grid-template-rows: auto auto 1fr auto 0; }
  .ledger { align-self: start; flex-wrap: wrap; }
  .turn { width: 6.2em; }
  .turn svg { display: none; }
  .toolbar { display: grid; grid-template-columns: minmax(0, 1fr) auto; gap: 0.3rem 0.75rem; padding: 0.3rem 0.6rem 0.5rem; }
  .toolbar section { grid-template-columns: auto minmax(0, 1fr); column-gap: 0.5rem; }
  .toolbar section:nth-child(-n + 2) { grid-column: 1 / -1; }
  .dial input { min-width: 2rem; }
}

/* On a phone that's held sideways, the toolbar goes down the right. */

@media (40rem <= width < 76rem) and (height < 32rem) {
  main { height: 100%; grid-template: auto minmax(0, 1fr) 0 / minmax(0, 1fr) 14rem; }
  .masthead hgroup { display: flex; align-items: center; gap: 0.75rem; padding: 0.2rem 0.5rem; }
  .masthead h1 { font-size: 1.1rem; }
  .masthead hgroup p { display: flex; align-items: safe center; }
  .masthead nav { padding: 0 0.5rem; }
  .masthead nav > button { font-size: 0.875rem; }
  .masthead nav > button:not(.icon) svg, .dial small { display: none; }
  .masthead nav > button, .toolbar button:not(.jar) { min-height: 2rem; padding-block: 0; }
  .turn { flex: 1; min-width: 0; }
  .bench { grid-column: 1; min-height: 0; }
  .toolbar { grid-column: 2; display: grid; justify-content: stretch; align-content: start; gap: 0.1rem; padding: 0 0.5rem 0.25rem; overflow-y: auto; }
  .toolbar section { row-gap: 0; }
  .toolbar .buttons { flex-wrap: wrap; row-gap: 0.25rem; }
  .ledger { align-self: start; }
}
