@import "stet/look";

@palette { color: #e0b45c; gray: warm }

html, body { height: 100%; margin: 0; }

main {
  display: grid;
  grid-template: auto minmax(16rem, 1fr) auto / minmax(0, 1fr);
  height: 100%;
}

.desk { position: relative; }
.desk canvas { position: absolute; inset: 0; width: 100%; height: 100%; touch-action: none; }
.desk p { position: absolute; inset: 40% 0 auto; text-align: center; }

dialog.album[open] {
  display: grid;
  grid-template: auto minmax(0, 1fr) / minmax(0, 1fr);
  gap: 0.75rem;
  width: min(62rem, 96vw);
  max-width: none;
  height: min(56rem, 94dvh);
  max-height: none;
}
.album h2, .album header { margin: 0; }
