/* The apron is dark by day too, so it always has the colors of the night. */
.lanes { color-scheme: dark; }
.lanes, .reach { pointer-events: none; }

.workable { fill: #3ecf7a; opacity: 0.24; }
.track { fill: #fff; opacity: 0.06; }
.clear { fill: var(--branch); }
.warned { fill: var(--branch); opacity: 0.4; }
.lane-name { fill: var(--branch); font-size: 13px; font-weight: 700; text-anchor: end; }
.truck-line { stroke: #e3f23f; stroke-width: 2.5; stroke-linecap: round; }

.tape { stroke: #fff; stroke-width: 2; }
.still { stroke: #ffb454; stroke-width: 2; stroke-dasharray: 5 2; }
.best-try { fill: none; stroke: var(--ink); stroke-opacity: 0.55; stroke-width: 2; stroke-dasharray: 2 6; }

.legend {
  display: flex;
  flex-wrap: wrap;
  justify-content: center;
  gap: 0.125rem 1.5rem;
  margin: 0;
  padding: 0.125rem 0.75rem 0.5rem;
  color: #c3ccd8;
  font-size: 0.75rem;
}

.legend li { display: flex; align-items: center; gap: 0.4rem; margin: 0; }
.legend i { width: 1.25rem; }
.key-workable { height: 0.7rem; background: #3ecf7a66; }
.key-warned { height: 0.7rem; background: linear-gradient(#5cb8ff66 50%, #c39bff66 50%); }
.key-tape { border-top: 2px solid #fff; }
.key-still { border-top: 2px dashed #ffb454; }

@media (max-width: 60rem) {
  .lane-name { font-size: 18px; }
}
