.starter { display: flex; align-items: center; gap: 0.75rem; }
.starter button { flex: none; }

.test {
  display: flex;
  flex-wrap: wrap;
  align-items: start;
  gap: 1rem 2.5rem;
  font-variant-numeric: tabular-nums;
}

h2 { font-size: 1.125rem; }
p { margin: 0; }
.leave { margin-inline-start: auto; }
