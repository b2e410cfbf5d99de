@import "stet/look";

@palette { color: #0b6fc2; gray: cool }

:root {
  --ink: light-dark(#17202b, #e8eef6);
  --paper: light-dark(#fff, #0e1420);
  --apron: light-dark(#2b333f, #171d27);
  --refusal: light-dark(#c4271c, #ff8378);
  --shot: light-dark(#b5530c, #ffb454);
}

.branch-low { --branch: light-dark(#0b6fc2, #5cb8ff); }
.branch-high { --branch: light-dark(#8340cf, #c39bff); }

main {
  display: grid;
  grid-template-columns: minmax(0, 1fr);
  gap: 0.875rem;
  max-width: 92rem;
  margin-inline: auto;
  padding: 1rem clamp(0.75rem, 2vw, 1.5rem) 3rem;
}

h1 { font-size: 1.5rem; }

.scene { position: relative; display: grid; grid-template-columns: minmax(0, 1fr); gap: 0.5rem; }

.controls { display: flex; flex-wrap: wrap; align-items: center; gap: 0.75rem 2rem; }
.controls > * { flex: 1 1 15rem; }

.fields { display: grid; grid-template-columns: repeat(auto-fit, minmax(8rem, 1fr)); align-items: start; gap: 1rem; }
.fields input { width: 100%; min-width: 0; }

.calibration { display: grid; grid-template-columns: minmax(0, 4fr) minmax(0, 3fr); gap: 1.5rem 2.5rem; align-items: start; }
.calibration h2 { font-size: 1rem; }
.throw-form { max-width: none; gap: 0.5rem; }
.throw-form button { align-self: end; }

@media (max-width: 64rem) {
  .calibration { grid-template-columns: minmax(0, 1fr); }
}

.slider > span { display: flex; justify-content: space-between; font-variant-numeric: tabular-nums; }
.slider input { width: 100%; }

@media (prefers-reduced-motion: reduce) {
  svg * { animation: none !important; }
}

@media (max-width: 40rem) {
  .lessons { display: grid; flex: 1; grid-template-columns: 1fr 1fr; height: auto; }
  main > header > .row { flex: 1; }
}
