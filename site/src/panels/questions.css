.starter { display: flex; align-items: center; gap: 0.75rem; }
.starter button { flex: none; }

.test {
  display: flex;
  flex-wrap: wrap;
  align-items: start;
  gap: 1rem 2.5rem;
  font-variant-numeric: tabular-nums;
}

h2 { font-size: 1.125rem; }
p { margin: 0; }
h3 { font-size: 0.875rem; }
#question { flex: 0 1 15rem; }
#points { font-size: 1.75rem; }

.step { display: grid; flex: 1 1 20rem; gap: 0.5rem; max-width: 32rem; }
.tilt-fields { display: grid; grid-template-columns: 6rem minmax(0, 1fr); align-items: end; gap: 1rem; }
.tilt-fields input { width: 100%; min-width: 0; }
.tilt-fields input:invalid { border-color: var(--refusal); color: var(--refusal); }

.tries { flex: 1 1 16rem; }
.tries ol { margin: 0.25rem 0 0; }
.won b { color: light-dark(#146c3a, #6fdc9b); }

.leave { margin-inline-start: auto; }
