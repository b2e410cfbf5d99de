.holding { display: flex; align-items: center; gap: 0.75rem; font-variant-numeric: tabular-nums; }
.holding button { flex: none; }
.key-held { flex: none; width: 1.75rem; border-top: 3px dashed var(--ink); }
#held { font-size: 1rem; }
