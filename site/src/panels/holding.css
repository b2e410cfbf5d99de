.holding { display: flex; flex-wrap: wrap; align-items: center; gap: 0.25rem 1rem; }
.line { display: flex; align-items: center; gap: 0.75rem; font-variant-numeric: tabular-nums; }
.line button { flex: none; }
.key-held { flex: none; width: 1.75rem; border-top: 3px dashed var(--ink); }
#held { font-size: 1rem; }
