#score { flex: 1 1 20rem; min-width: 0; max-width: 44rem; }
h2 { font-size: 1.75rem; }
.speed { white-space: nowrap; }
